// Reads the page as a player would, and holds what it shows to the referee's rulings.
import test_tabs { BrowserTab, css }
import ./playing { advice, braces_on, figures, loose_on, text_of }
import ./rules/catalog { HouseId }
import ./rules/frame { Bar }
import ./rules/house { letter, name_of }
import ./rules/referee { Referee }

// The house and the braces that are on the screen.
pub fn drawn_on(tab: BrowserTab) -> Referee {
  name = text_of(tab, ".recipe h2")
  house = (HouseId.titled(name) else panic("no house has that name")).house()
  Referee { house, braces: braces_on(tab) }
}

pub fn count_on(tab: BrowserTab) -> Int {
  text_of(tab, "#motions b").to_int() else panic("the count isn't a number")
}

pub fn expect_truth_on(tab: BrowserTab, referee: Referee) {
  expect_figures(tab, referee)
  expect_colors(tab, referee)
  expect_marks(tab, referee)
  expect_verdict(tab, referee)
}

fn expect_figures(tab: BrowserTab, referee: Referee) {
  (motions, left) = (referee.free_motions(), referee.house.bag - referee.icing_used())
  expect figures(tab)
    == "{motions.with_noun("free motion", "free motions")} | {left} cm of icing left"
  expect tab.count(css(".pips .free")) == motions
  expect tab.count(css(".figure.done")) == Int(motions == 0)
}

fn expect_colors(tab: BrowserTab, referee: Referee) {
  wasted = referee.wasted()
  expect_just(tab, ".brace.wasted", wasted)
  expect_just(tab, ".brace:has(.tag)", wasted)
  expect_just(tab, "[aria-label^='Nibble wasted'] > .brace", wasted)

  moving = referee.moving_joints()
  firm = referee.house.sticks.filter(stick => not (moving.has(stick.from) or moving.has(stick.to)))
  expect_just(tab, ".stick:is([data-tint=mint], [data-tint=decorated])", firm)
}

// These bars match the selector, and no others do.
fn expect_just(tab: BrowserTab, selector: Str, bars: [Bar]) {
  expect tab.count(css(selector)) == bars.size
  if bars.is_empty() { return }
  expect tab.count(css(bars.map(bar => "{selector}[data-bar={name_of(bar)}]").join(", ")))
    == bars.size
}

// Once the house is let go, a gumdrop looks and sounds loose just if it can move.
fn expect_marks(tab: BrowserTab, referee: Referee) {
  moving = if tab.count(css("#board.let-go")) == 1 { referee.moving_joints() } else { [] }
  letters = moving.map(joint => letter(joint))
  expect loose_on(tab) == letters.join("")
  expect tab.texts(css("[aria-label^=Gumdrop][aria-label$=', loose']")) == letters
}

fn expect_verdict(tab: BrowserTab, referee: Referee) {
  is_let_go = tab.count(css("#board.let-go")) == 1
  passes = referee.free_motions() == 0
  expect tab.count(css("button.ready")) == Int(passes and not is_let_go)
  expect tab.count(css(".window.lit")) == Int(passes and is_let_go) * referee.house.windows.size
  for at, is_met in referee.goals() {
    expect tab.count(css(".goals .met:nth-child({at + 1}) .earned")) == Int(is_met and is_let_go)
  }

  // The advice may be about something else, such as a refusal or a hint.
  said = advice(tab)
  if said.starts_with("That swap would") { return }
  if ["It s", "Nothing", "motion", "red brace", "stops nothing"].any(
    words => said.contains(words)
  ) {
    expect said == ruling_of(referee, is_let_go)
  }
}

pub fn ruling_of(referee: Referee, is_let_go: Bool) -> Text {
  motions = referee.free_motions().with_noun("motion", "motions")
  [stands, is_fewest, is_least] = referee.goals()
  if is_let_go {
    if not stands {
      return "It sags, with {motions} still free. Arrows mark the loose gumdrops. Tug one."
    }

    if not is_fewest { return "It stands! Nibble a red brace to earn more stars." }
    if is_least {
      return "It stands, on the least icing possible. Three stars!"
    }

    return "It stands, on the fewest braces! It can be done with {referee.excess_icing()} cm less icing."
  }

  match referee.wasted() {
    [] if stands => "Nothing can move now. Let go!"
    [] if referee.braces.is_empty() => "Drag from one gumdrop to another to pipe a brace."
    [] => "{motions} left to stop. Tap a brace to nibble it off."
    [only] => "Brace {name_of(only)} stops nothing. Tap it to nibble it off."
    wasted => "You can do without any one of the {wasted.size} red braces. Tap one to nibble it."
  }
}
