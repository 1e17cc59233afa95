import test_tabs { BoundingBox, BrowserTab, css, open_tab, wait }
import ./playing {
  advice, bars_with, click_at, figures, follow_hints, icing_on, open_house, pipe, point, text_of,
}

with test_tabs

test "a double click on Let go lets go, and doesn't go on to the next house" {
  set_time_limit(120s)
  tab = open_tab("/")
  pipe(tab, "AD")
  tab.double_click("Let go")
  expect advice(tab).starts_with("It sags, with 1 motion still free.")
  wait(1s)
  pipe(tab, "CF")
  tab.point_at("Let go", 230.0, 25.0)
  tab.double_click("Let go")
  expect text_of(tab, "h2") == "The Sliding Roof" and tab.count(css(".goals .earned")) == 3
  wait(1s)
  tab.click("Next house")
  expect text_of(tab, "h2") == "Baker's Cottage"
}

test "a double click on a brace spares its neighbor, and one on Undo takes two steps" {
  set_time_limit(120s)
  tab = open_tab("/")
  tab.click("Nutcracker Hall")
  pipe(tab, "FR FO")
  wait(3s)
  point(tab, 253.0, 374.0)
  tab.double_click(css("#board"))
  expect bars_with(tab, ".brace", "FR FO") == "FO" and tab.count(css(".nozzle")) == 0
  expect figures(tab) == "7 free motions | 143 cm of icing left"
  wait(1s)
  click_at(tab, 253.0, 374.0)
  expect tab.count(css(".brace")) == 0
  tab.double_click("Undo")
  expect figures(tab) == "6 free motions | 114 cm of icing left"
}

// Two browsers play the same game, but one clicks twice wherever the other clicks once.
data Twins { once: BrowserTab, twice: BrowserTab, is_phone: Bool }

fn Twins.new(is_phone: Bool, house: Str, braces: Str) -> Twins {
  twins = Twins { once: open_tab("/"), twice: open_tab("/", browser: "other"), is_phone }
  twins.both(tab => {
    tab.set_reduced_motion(true)
    if is_phone { tab.resize(390, 800) }
    tab.press_in(css("nav [aria-label='{house}']"), "enter")
    pipe(tab, braces)
  })

  twins
}

fn Twins.both(self, step: fn(BrowserTab)) {
  for tab in [@once, @twice] { step(tab) }
}

// The second click is a little off, as a real one is, and lands on whatever has come to be there.
fn Twins.expect_alike(self, target: Str, across: F64, down: F64) {
  before = state_of(@once)
  @both(tab => {
    box = tab.bounding_box(target)
    (x, y) = (box.x + across * box.width, box.y + down * box.height)
    hit_window(tab, x, y, @is_phone)
    if tab == @twice {
      wait(200ms)
      hit_window(tab, x - 3.0, y + 3.0, @is_phone)
    }
  })

  wait(1s)
  expect state_of(@once) != before
  expect state_of(@twice) == state_of(@once)
}

fn hit_window(tab: BrowserTab, x: F64, y: F64, is_finger: Bool) {
  top = css(if tab.count(css("dialog")) > 0 { "dialog" } else { ".page" })
  page = tab.bounding_box(top)
  if is_finger {
    tab.finger_down(top, x - page.x, y - page.y)
    tab.finger_up()
  } else {
    tab.point_at(top, x - page.x, y - page.y)
    tab.pointer_down()
    tab.pointer_up()
  }
}

fn state_of(tab: BrowserTab) -> Text {
  "{icing_on(tab)}, {tab.count(css(".nozzle"))} begun, {tab.screen()}"
}

test "a double click or tap anywhere along a brace or its tag does just what one does" {
  set_time_limit(240s)
  twins = Twins(each(false, true), "Nutcracker Hall", "FS FR FO OR")
  for moment in ["held", "let go", "half piped"] {
    // On a phone, R's mark hides more of the brace.
    last = if twins.is_phone and moment == "let go" { 0.83 } else { 0.87 }
    for share in [0.13, 0.5, last] {
      twins.both(tab => {
        if moment == "let go" { tab.press("g") }
        if moment == "half piped" { pipe(tab, "A") }
      })

      // FR rises to the right, so it lies along this diagonal of its box.
      twins.expect_alike(css("[data-bar=FR] .ribbon"), share, 1.0 - share)
      twins.both(tab => if tab.count(css(".brace")) < 4 { tab.press("ctrl+z") })
    }
  }
}

test "a double click or tap on either end of a main button does just what one does" {
  set_time_limit(240s)
  twins = Twins(each(false, true), "The Sliding Roof", "AD CF")
  across = each(0.1, 0.9)
  for button in ["Let go", "Keep piping", "Let go", "Next house", "Let go", "Keep piping"] {
    // On a phone, Next house then scrolls the board under the finger.
    twins.both(tab => tab.scroll_by(css(".buttons"), 0.0, 400.0))
    twins.expect_alike(button, across, 0.5)
  }
}

test "a double click or tap that opens a house from the oven doesn't reach what the oven hid" {
  set_time_limit(240s)
  twins = Twins(each(false, true), "The Sliding Roof", "")
  twins.both(tab => {
    open_house(tab, "Palace No. 8")
    follow_hints(tab)
  })

  for (width, hidden) in [(390, css(".main")), (800, css("#board"))] {
    for button in ["Open", "Palace No. 8"] {
      twins.both(tab => {
        tab.press_in("Fresh from the oven", "enter")
        tab.type(css("#oven-number"), "8")
        bring_over(tab, button, hidden, width)
      })

      twins.expect_alike(button, 0.5, 0.5)
    }
  }
}

// The oven is in the middle of the window, so the window's height decides what its buttons hide.
fn bring_over(tab: BrowserTab, button: Str, hidden: Str, width: Int) {
  for height in 700..1400 by 50 {
    tab.resize(width, height)
    box = tab.bounding_box(button)
    middle = BoundingBox { ..box, y: box.y + box.height / 2.0 - 1.0, height: 2.0 }
    if middle.overlaps(tab.bounding_box(hidden)) { return }
  }

  panic("the button never hides that")
}

test "a double click or tap on the oven opens it, and does no more" {
  set_time_limit(120s)
  twins = Twins(each(false, true), "The Sliding Roof", "")
  twins.both(tab => tab.focus("Fresh from the oven"))
  twins.expect_alike("Fresh from the oven", 0.5, 0.5)
}

test "quick clicks in different places are two" {
  set_time_limit(120s)
  tab = open_tab("/")
  pipe(tab, "AD CF")
  for (x, y) in [(400.0, 445.0), (357.0, 257.0)] { click_at(tab, x, y) }
  expect tab.count(css(".brace")) == 0
  tab.double_click("Undo")
  button = tab.bounding_box("Let go")
  for x in [200.0, 230.0] { hit_window(tab, button.x + x, button.y + 25.0, false) }
  expect text_of(tab, "h2") == "Baker's Cottage"
}

test "quick taps from gumdrop to gumdrop, on Undo and Redo, and on the keys all count" {
  set_time_limit(120s)
  tab = open_tab("/")
  for gumdrop in "ADDE".chars { tab.tap("Gumdrop {gumdrop}") }
  for (tool, braces) in [("Undo", ""), ("Redo", "AD DE")] {
    for _ in 0..2 { tab.tap(tool) }
    expect bars_with(tab, ".brace", "AD DE") == braces
  }

  tab.double_click("Let go")
  for at, key in ["enter", "enter", "g", "g"] {
    tab.press(key)
    expect tab.count(css("#board.let-go")) == at % 2
  }
}

fn hit_twice(tab: BrowserTab, box: BoundingBox, gap: Duration, is_finger: Bool = false) {
  (x, y) = (box.x + box.width / 2.0, box.y + box.height / 2.0)
  hit_window(tab, x, y, is_finger)
  wait(gap)
  hit_window(tab, x, y, is_finger)
  wait(1s)
}

test "a double tap on a village house opens it, and doesn't reach what then scrolls under it" {
  set_time_limit(120s)
  (width, height, gap) = each((800, 390, 150ms), (390, 800, 450ms))
  tab = open_tab("/")
  tab.resize(width, height)
  tab.press_in("Toffee Bridge", "enter")
  pipe(tab, "DH HP LO")
  tab.press_in("Sugar Mill", "enter")
  wait(1s)
  tab.scroll_by(css("h2"), 0.0, 4000.0)
  wait(1s)
  hit_twice(tab, tab.bounding_box("Toffee Bridge"), gap, is_finger: true)
  expect text_of(tab, "h2") == "Toffee Bridge" and tab.count(css(".nozzle")) == 0
  expect bars_with(tab, ".brace", "DH HP LO") == "DH HP LO"
  expect figures(tab) == "0 free motions | 29 cm of icing left"
}

test "a double click on the oven's Close spares the brace behind it, and a later click doesn't" {
  set_time_limit(120s)
  tab = open_tab("/")
  tab.resize(1920, 1000)
  tab.press_in("Candle Chapel", "enter")
  pipe(tab, "AE GK IK")
  tab.press_in("Fresh from the oven", "enter")
  hit_twice(tab, tab.bounding_box("Close"), 150ms)
  expect tab.count(css("dialog")) == 0 and bars_with(tab, ".brace", "AE GK IK") == "AE GK IK"
  expect text_of(tab, "#bag") == "30 cm of icing left"
  tab.click("Nibble brace GK")
  expect bars_with(tab, ".brace", "AE GK IK") == "AE IK"
  expect text_of(tab, "#bag") == "55 cm of icing left"
}

test "a double click opens the help, or closes it, and does no more" {
  set_time_limit(120s)
  tab = open_tab("/")
  pipe(tab, "CF AD")
  hit_twice(tab, tab.bounding_box("How to play"), 150ms)
  expect tab.count(css("dialog")) == 1
  tab.focus("Back to the house")
  hit_twice(tab, tab.bounding_box("Back to the house"), 150ms)
  expect tab.count(css("dialog")) == 0 and text_of(tab, "h2") == "The Sliding Roof"
}

test "a double click outside the oven shuts it, and doesn't press Start over" {
  set_time_limit(120s)
  tab = open_tab("/")
  pipe(tab, "CF AD")
  start_over = tab.bounding_box("Start over")
  tab.press_in("Fresh from the oven", "enter")
  hit_twice(tab, start_over, 150ms)
  expect tab.count(css("dialog")) == 0 and bars_with(tab, ".brace", "CF AD") == "CF AD"
  expect text_of(tab, "#bag") == "8 cm of icing left"
}
