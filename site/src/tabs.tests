// One game in several tabs. The first test holds each of them to a plain model of it.
import random
import test_tabs { BrowserTab, css, open_tab }
import ./playing {
  advice, bars_with, braces_on, figures, follow_hints, icing_on, nibble, open_house, pipe,
  take_hint, text_of,
}
import ./rules/house { bars_named, name_of }
import ./rules/houses { houses }
import ./rules/referee { Referee }
import ./storing { saved_in, store_house }
import ./undoing { Snapshot, Steps }
import ./watching { drawn_on, expect_truth_on }

with test_tabs

table Move     | weight: Size {
  pipe         | 6
  swap         | 4
  nibble       | 2
  start_over   | 3
  undo         | 5
  redo         | 3
  let_go       | 1
  go_next_door | 3
  reload       | 2
}

// The house that a tab has open, and its steps in each house.
data Player { tab: BrowserTab, number: Size = 0, steps: List<Steps> = [Steps {}, Steps {}] }

test "each tab shows what the others piped, and no move or Undo takes away more than it should" {
  set_time_limit(240s)
  var dice = random.new(u64(each(0..3)))
  deck = Move.all.flat_map(move => List.filled(move.weight, move))
  var village = [Snapshot {}, Snapshot {}], mover = 0
  var players = List.filled_by(3, _ => Player { tab: open_tab("/") })
  for _ in 0..140 {
    // A tab makes several moves in a row, so that it has steps to lose.
    if dice.below(3) == 0 { mover = dice.below(players.size) }
    number = players[mover].number
    before = copy village[number]
    players[mover].play(deck[dice.below(deck.size)], dice.below(1000), edit village)
    for at in 0..players.size {
      edit player = players[at]
      if at != mover and village[number] != before {
        player.steps[number] = Steps.afresh(village[number])
      }

      expect braces_on(player.tab) == village[player.number].braces
      expect player.tab.is_disabled("Undo") == player.steps[player.number].past.is_empty()
      expect player.tab.is_disabled("Redo") == player.steps[player.number].future.is_empty()
    }
  }

  for player in players {
    expect_truth_on(player.tab, Referee {
      house: houses[player.number],
      braces: village[player.number].braces,
    })
  }
}

fn Player.play(edit self, move: Move, pick: Int, edit village: [Snapshot]) {
  match move {
    :let_go => @tab.press("g")
    :go_next_door => {
      @number = 1 - @number
      open_house(@tab, houses[@number].name)
    }
    // A reload opens the house that any tab opened last.
    :reload => {
      @tab.reload()
      @number = Size(drawn_on(@tab).house.name == houses[1].name)
      @steps = village.map(Steps.afresh)
    }
    else => @change_icing(move, pick, edit village[@number])
  }
}

fn Player.change_icing(edit self, move: Move, pick: Int, edit now: Snapshot) {
  house = Referee { house: houses[@number], braces: copy now.braces }
  legal = if move == :swap { house.legal_swaps() } else { house.legal_braces() }
  match move {
    :pipe | :swap if legal.size > 0 => {
      brace = legal[pick % legal.size]
      after = house.after_piping(brace) else panic("that brace is legal")
      @steps[@number].change(edit now, after.braces)
      pipe(@tab, name_of(brace))
    }
    :nibble if house.braces.size > 0 => {
      brace = house.braces[pick % house.braces.size]
      @steps[@number].change(edit now, house.without(brace).braces)
      nibble(@tab, name_of(brace))
    }
    :start_over => {
      @steps[@number].start_over(edit now)
      @tab.press("s")
    }
    :undo => {
      @steps[@number].undo(edit now)
      @tab.press("ctrl+z")
    }
    :redo => {
      @steps[@number].redo(edit now)
      @tab.press("ctrl+shift+z")
    }
    else => {}
  }
}

test "no move in a tab that missed a save takes away the brace that it never showed" {
  tab = open_tab("/")
  pipe(tab, "AD DE")
  tab.click("Undo")
  store_house(tab, "The Sliding Roof", braces: bars_named("AD CF"))
  match each("pipe", "nibble", "s", "ctrl+z", "ctrl+shift+z") {
    "pipe" => pipe(tab, "DE")
    "nibble" => tab.press_in("Nibble brace AD", "enter")
    key => tab.press(key)
  }

  tab.reload()
  expect tab.is_visible("Nibble brace CF")
}

test "another tab's change clears the steps of a house that isn't open, even if it's taken back" {
  is_taken_back = each(false, true)
  first = open_tab("/")
  first.click("Nutcracker Hall")
  pipe(first, "DH")
  first.click("Sugar Mill")
  pipe(first, "GH")
  second = open_tab("/")
  second.click("Nutcracker Hall")
  pipe(second, "GK")
  if is_taken_back { second.click("Undo") }
  expect first.is_enabled("Undo")
  first.click("Nutcracker Hall")
  expect bars_with(first, ".brace", "DH GK") == if is_taken_back { "DH" } else { "DH GK" }
  expect first.is_disabled("Undo")
}

test "undoing Start over in a tab that missed a save shows that save, and takes nothing away" {
  tab = open_tab("/")
  pipe(tab, "AD")
  tab.press("s")
  if each(false, true) { tab.reload() }
  store_house(tab, "The Sliding Roof", braces: bars_named("CF"))
  tab.click("Undo")
  expect bars_with(tab, ".brace", "AD CF") == "CF" and tab.is_disabled("Undo")
  tab.reload()
  expect bars_with(tab, ".brace", "AD CF") == "CF"
}

// Two tabs that hear of each other's saves only when a test says so, and so are in two browsers.
data Racers { first: BrowserTab, second: BrowserTab }

fn Racers.new() -> Racers {
  Racers { first: open_tab("/"), second: open_tab("/", browser: "other") }
}

// Where both save under one key, the browser keeps the second's text.
fn Racers.at_once(self, moves: fn()) {
  before = saved_in(@first)
  moves()
  var after = saved_in(@first)
  for key, text in saved_in(@second) {
    if before.get(key) != some(text) { after[key] = text }
  }

  for tab in [@first, @second] {
    for key, text in after {
      if tab.stored(:local, key) != text { tab.store(:local, key, text) }
    }
  }
}

test "braces that are finished in two houses at the same instant both stay" {
  tabs = Racers()
  tabs.at_once(() => open_house(tabs.second, "Baker's Cottage"))
  tabs.at_once(() => {
    pipe(tabs.first, "CF")
    pipe(tabs.second, "CH")
  })

  for (tab, house, brace, left) in [
    (tabs.first, "The Sliding Roof", "CF", 49),
    (tabs.second, "Baker's Cottage", "CH", 40),
  ] {
    expect figures(tab) == "1 free motion | {left} cm of icing left"
    expect advice(tab) == "1 motion left to stop. Tap a brace to nibble it off."
    tab.reload()
    open_house(tab, house)
    expect icing_on(tab) == brace
  }
}

// Every way in which a tab comes to save something. A visit is to the other tab's house, and back.
type Errand = take_hint | nibble | start_over | undo | earn_stars | visit

fn run_errand(tab: BrowserTab, errand: Errand, other_house: Str) {
  match errand {
    :take_hint => _ = take_hint(tab)
    :nibble => if braces_on(tab).first() is some(brace) { nibble(tab, name_of(brace)) }
    :start_over => tab.press("s")
    :undo => tab.press("ctrl+z")
    :earn_stars => {
      follow_hints(tab)
      tab.press("g")
    }
    :visit => for house in [other_house, text_of(tab, "h2")] { open_house(tab, house) }
  }
}

// The open house's icing, and the stars that it has ever earned.
fn won_in(tab: BrowserTab) -> (Text, Text) {
  is_fresh = text_of(tab, "h2").contains(" No. ")
  stars = if is_fresh {
    text_of(tab, "#fresh-total")
  } else {
    "{tab.count(css("nav [aria-current=true] .earned"))}"
  }

  (icing_on(tab), stars)
}

test "whatever two tabs do in two houses at the same instant, each house keeps what was done in it" {
  set_time_limit(240s)
  titles = each(["The Sliding Roof", "Cottage No. 1"], ["Cottage No. 1", "Baker's Cottage"])
  tabs = Racers()
  both = [tabs.first, tabs.second]
  tabs.at_once(() => for at, tab in both { open_house(tab, titles[at]) })
  var won = both.map(won_in)
  for first in Errand.all {
    for second in Errand.all {
      var said = List<Text>()
      tabs.at_once(() => {
        for at, errand in [first, second] { run_errand(both[at], errand, titles[1 - at]) }
        (won, said) = (both.map(won_in), both.map(advice))
      })

      expect both.map(won_in) == won and both.map(advice) == said
    }
  }

  for at, tab in both {
    tab.reload()
    open_house(tab, titles[1 - at])
    expect won_in(tab) == won[1 - at]
  }
}

test "a brace that's begun is judged by the icing that another tab has since piped" {
  first = open_tab("/")
  open_house(first, "Baker's Cottage")
  second = open_tab("/")
  pipe(first, "CH E")
  expect text_of(first, ".gumdrop:has(.reachable)") == "C | G | H"
  pipe(second, "AG")
  expect icing_on(first) == "CH AG"
  expect text_of(first, "#bag") == "0 cm of icing left" and first.count(css(".reachable")) == 0
  expect advice(first) == "No brace can start at E just now. Tap it again to stop."
  pipe(first, "G")
  expect advice(first) == "That takes 27 cm, and the bag has 0 cm left."
}

test "two tabs that play at once keep each other's stars" {
  (one, other) = (open_tab("/"), open_tab("/"))
  other.click("Baker's Cottage")
  pipe(one, "AD CF")
  pipe(other, "CE EG")
  one.click("Let go")
  other.click("Let go")
  expect text_of(one, "h2") == "The Sliding Roof"
  expect text_of(one, "#total") == "5 of 36 stars" and text_of(other, "#total") == "5 of 36 stars"
}

test "stars that another tab earns in this house leave its Undo and its line alone" {
  (first, second) = (open_tab("/"), open_tab("/"))
  pipe(first, "AD CF")
  second.press("g")
  expect text_of(first, "#total") == "3 of 36 stars"
  expect advice(first) == "Nothing can move now. Let go!"
  first.click("Undo")
  first.reload()
  expect bars_with(first, ".brace", "AD CF") == "AD" and text_of(first, "#total") == "3 of 36 stars"
}

test "a tab that was left open doesn't wipe out the icing that's piped in another" {
  forgotten = open_tab("/")
  forgotten.click("Nutcracker Hall")
  other = open_tab("/")
  pipe(other, "DH GK GL JO LQ OR PT")
  other.close()
  expect advice(forgotten) == "This house's icing was changed in another tab."
  pipe(forgotten, "RT")
  forgotten.reload()
  expect text_of(forgotten, "#motions") == "0 free motions"
}

test "a move that couldn't be saved doesn't wipe out what another tab has since saved" {
  tab = open_tab("/")
  tab.set_storage_full(true)
  pipe(tab, "AD")
  tab.set_storage_full(false)
  store_house(tab, "The Sliding Roof", braces: bars_named("CF"))
  tab.press("g")
  tab.reload()
  expect bars_with(tab, ".brace", "AD CF") == "CF"
}

test "a swap that empties the bag shows in another tab, and so does its Undo" {
  first = open_tab("/")
  first.click("Baker's Cottage")
  second = open_tab("/")
  pipe(first, "AG BF")
  expect text_of(first, "#bag") == "11 cm of icing left"
  pipe(first, "CH")
  for tab in [first, second] {
    expect icing_on(tab) == "AG CH" and figures(tab) == "0 free motions | 0 cm of icing left"
  }

  first.click("Undo")
  for tab in [first, second] { expect icing_on(tab) == "AG BF" }
}

test "a swap in a tab that missed a save takes nothing, and isn't said to have happened" {
  tab = open_tab("/")
  pipe(tab, "CF")
  store_house(tab, "The Sliding Roof", braces: bars_named("CF AD"))
  pipe(tab, "DE")
  expect icing_on(tab) == "CF AD"
  expect advice(tab) == "This house's icing was changed in another tab."
}
