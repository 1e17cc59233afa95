// Plays a game on the page and on a plain model of it, and compares the two after every move.
import random
import test_tabs { BrowserTab, css, open_tab }
import ./playing { advice, open_house, pipe, text_of }
import ./rules/frame { Bar }
import ./rules/house { House, name_of }
import ./rules/referee { Referee, every_pair }
import ./rules/samples { sample_houses }
import ./undoing { Snapshot, Steps }
import ./watching { count_on, drawn_on, expect_truth_on, ruling_of }

with test_tabs

// Most pairs of gumdrops are refused, so other ways to choose a brace keep the game going.
table Move     | weight: Size {
  pipe_any     | 1
  pipe_legal   | 2
  pipe_wasted  | 3
  pipe_recipe  | 7
  pipe_across  | 2
  swap         | 3
  nibble       | 3
  let_go       | 4
  undo         | 2
  redo         | 2
  start_over   | 1
  hint         | 1
  reload       | 1
  go_next_door | 1
}

data Plot { house: House, icing: Snapshot = Snapshot {}, steps: Steps = Steps {} }

type Model {
  here: Plot,
  next_door: Plot,
  is_let_go: Bool = false,
  best_stars: Map<Text, Int> = Map(),
}

fn Model.now(self) -> Referee {
  Referee { house: copy @here.house, braces: @here.icing.braces }
}

fn Model.stars(self, are_fresh: Bool) -> Int {
  @best_stars
    .map((name, stars) => if name.contains(" No. ") == are_fresh { stars } else { 0 })
    .sum()
}

test "through a long game in each house, the count, the colors and the verdict are right" {
  set_time_limit(240s)
  number = each(0..sample_houses.size)
  var model = Model {
    here: Plot { house: sample_houses[number] },
    next_door: Plot { house: sample_houses[(number + 1) % sample_houses.size] },
  }

  tab = open_tab("/")
  open_house(tab, sample_houses[number].name)
  for (move, pick) in game_for(number) {
    model.play(move, pick, tab)
    expect drawn_on(tab) == model.now()
    expect tab.count(css("#board.let-go")) == Int(model.is_let_go)
    expect text_of(tab, "#total") == "{model.stars(are_fresh: false)} of 36 stars"
    expect text_of(tab, "#fresh-total")
      == model.stars(are_fresh: true).with_noun("fresh star", "fresh stars")
    expect_truth_on(tab, model.now())
  }
}

// Each move comes with a number, which picks its brace. The opening makes sure that the house
// stands, and then falls.
fn game_for(number: Size) -> List<(Move, Int)> {
  var dice = random.new(u64(number))
  var moves = sample_houses[number].recipe.map(_ => Move.pipe_recipe)
  moves.extend([:let_go, :pipe_wasted, :let_go, :nibble, :nibble])
  deck = Move.all.flat_map(move => List.filled(move.weight, move))
  for _ in 0..60 { moves.push(deck[dice.below(deck.size)]) }
  moves.map(move => (move, Int(dice.below(1000))))
}

fn Model.play(edit self, move: Move, pick: Int, tab: BrowserTab) {
  choices = @choices_for(move)
  match move {
    :pipe_any | :pipe_legal | :pipe_wasted | :pipe_recipe | :pipe_across | :swap => if choices.size
        > 0 {
      @pipe(choices[pick % choices.size], tab)
    }
    :nibble => if choices.size > 0 { @nibble(choices[pick % choices.size], tab) }
    :let_go => {
      // No time passes here, so two clicks in a row would be one.
      tab.press_in(if @is_let_go { "Keep piping" } else { "Let go" }, "enter")
      @is_let_go = not @is_let_go
      expect advice(tab) == ruling_of(@now(), @is_let_go)
    }
    :undo => if @use_tool("Undo", @here.steps.past.size > 0, tab) {
      @here.steps.undo(edit @here.icing)
    }
    :redo => if @use_tool("Redo", @here.steps.future.size > 0, tab) {
      @here.steps.redo(edit @here.icing)
    }
    :start_over => if @use_tool("Start over", @now().braces.size > 0, tab) {
      @here.steps.start_over(edit @here.icing)
    }
    :hint => _ = @use_tool("Hint", true, tab)
    :reload => {
      tab.reload()
      @here.steps = Steps.afresh(@here.icing)
      @next_door.steps = Steps.afresh(@next_door.icing)
      @is_let_go = false
    }
    :go_next_door => {
      open_house(tab, @next_door.house.name)
      (@here, @next_door) = (@next_door, @here)
      @is_let_go = false
    }
  }

  if @is_let_go {
    stars = @now().goals().count(is_met => is_met)
    edit best = @best_stars.get_or_insert(@here.house.name, 0)
    best = max(best, stars)
  }
}

fn Model.choices_for(self, move: Move) -> List<Bar> {
  match move {
    :pipe_any => every_pair(@now().house)
    :pipe_legal => @now().legal_braces()
    :pipe_wasted =>
      @now().legal_braces().filter(brace => @now().with_brace(brace).wasted().has(brace))
    :pipe_recipe => @now().house.recipe.filter(brace => @now().allows(brace))
    :pipe_across => every_pair(@now().house).filter(brace => @now().crossed_by(brace).size > 0)
    :swap => @now().legal_swaps()
    :nibble => @now().braces
    else => []
  }
}

fn Model.pipe(edit self, brace: Bar, tab: BrowserTab) {
  count_before = count_on(tab)
  pipe(tab, name_of(brace))
  expect count_on(tab) <= count_before
  @is_let_go = false
  crossed = @now().crossed_by(brace)
  after = @now().after_piping(brace) else {
    expect advice(tab).starts_with("That swap would leave more free motions.")
      == @now().cleared_for(brace).allows(brace)
    return
  }

  @change_to(after.braces)
  if crossed.is_empty() {
    expect advice(tab) == ruling_of(@now(), false)
  } else {
    expect advice(tab).replace(" and ", ", ")
      == "Swapped {crossed.map(name_of).join(", ")} for brace {name_of(brace)}."
  }
}

fn Model.nibble(edit self, brace: Bar, tab: BrowserTab) {
  (count_before, is_wasted) = (count_on(tab), @now().wasted().has(brace))
  kind = if is_wasted { "wasted brace" } else { "brace" }
  tab.press_in("Nibble {kind} {name_of(brace)}", "enter")
  expect count_on(tab) == count_before + Int(not is_wasted)
  @change_to(@now().without(brace).braces)
  if @is_let_go { expect advice(tab) == ruling_of(@now(), true) }
}

// Returns whether it was used. Each tool takes hold of the house again.
fn Model.use_tool(edit self, label: Str, is_available: Bool, tab: BrowserTab) -> Bool {
  expect tab.is_enabled(label) == is_available
  if not is_available { return false }
  tab.click(label)
  @is_let_go = false
  true
}

fn Model.change_to(edit self, take braces: List<Bar>) {
  @here.steps.change(edit @here.icing, braces)
}
