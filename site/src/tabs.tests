// Plays one game from several tabs, and holds each of them to a plain model of it.
import random
import test_tabs { BrowserTab, css, open_tab }
import ./playing { pipe }
import ./rules/frame { Bar }
import ./rules/house { name_of }
import ./rules/houses { houses }
import ./rules/referee { Referee }
import ./watching { drawn_on, expect_truth_on }

with test_tabs

table Move     | weight: Size {
  pipe         | 6
  nibble       | 2
  start_over   | 1
  undo         | 4
  let_go       | 1
  go_next_door | 1
}

// The house that a tab has open, and the icing that its Undo would go back through.
data Player { tab: BrowserTab, number: Size = 0, past: List<List<Bar>> = [] }

test "each tab shows what the others piped, and no move or Undo takes away more than it should" {
  set_time_limit(240s)
  var dice = random.new(u64(each(0..3)))
  deck = Move.all.flat_map(move => List.filled(move.weight, move))
  var village = houses[..2].map(house => Referee { house })
  var players = List.filled_by(3, _ => Player { tab: open_tab("/") })
  for _ in 0..80 {
    (mover, move) = (dice.below(players.size), deck[dice.below(deck.size)])
    number = players[mover].number
    before = copy village[number]
    players[mover].play(move, dice.below(1000), edit village[number])
    for at in 0..players.size {
      edit player = players[at]
      if at != mover and player.number == number and village[number] != before { player.past = [] }
      expect drawn_on(player.tab).braces == village[player.number].braces
      expect player.tab.is_disabled("Undo") == player.past.is_empty()
    }
  }

  for player in players { expect_truth_on(player.tab, village[player.number]) }
}

fn Player.play(edit self, move: Move, pick: Int, edit house: Referee) {
  before = copy house.braces
  legal = house.legal_braces()
  match move {
    :pipe if legal.size > 0 => {
      house.braces.push(legal[pick % legal.size])
      pipe(@tab, name_of(legal[pick % legal.size]))
    }
    :nibble if before.size > 0 => {
      brace = house.braces.remove(pick % before.size)
      @tab.press_in(css("g:has(> .brace[data-bar={name_of(brace)}])"), "enter")
    }
    :pipe | :nibble => {}
    :start_over => {
      house.braces.clear()
      @tab.press("s")
    }
    :undo => {
      house.braces = @past.pop() else before
      @tab.press("ctrl+z")
    }
    :let_go => @tab.press("g")
    :go_next_door => {
      (@number, @past) = (1 - @number, [])
      @tab.click(houses[@number].name)
    }
  }

  if move != :undo and house.braces != before { @past.push(before) }
}

// A tab that the browser has frozen isn't told what the others save.
test "no move in a tab that missed a save takes away the brace that it never showed" {
  tab = open_tab("/")
  pipe(tab, "AD DE")
  tab.click("Undo")
  saved = `{"attempts":{"The Sliding Roof":{"braces":[[0,3],[2,5]]}}}`
  tab.store(:local, "icing-holds-it-up", saved, is_heard: false)
  match each("pipe", "nibble", "s", "ctrl+z", "ctrl+shift+z") {
    "pipe" => pipe(tab, "DE")
    "nibble" => tab.press_in("Nibble brace AD", "enter")
    key => tab.press(key)
  }

  tab.reload()
  expect tab.is_visible("Nibble brace CF")
}
