// Gestures and keys on the board.
import test_tabs { css, open_tab }
import ../playing { advice, click_at, figures, icing_on, line_of, pipe, point, text_of }

with test_tabs

test "a drag shows what a brace will cost, and then pipes it" {
  tab = open_tab("/")
  expect figures(tab) == "2 free motions | 80 cm of icing left"
  point(tab, 229.0, 556.0)
  tab.pointer_down()
  expect text_of(tab, ".gumdrop:has(.reachable)") == "D"
  point(tab, 560.0, 340.0)
  expect advice(tab) == "Brace AD takes 41 cm of icing." and text_of(tab, ".nozzle text") == "41 cm"
  tab.pointer_up()
  expect figures(tab) == "1 free motion | 39 cm of icing left"
  expect line_of(tab, "AD") == "229.0,556.0 574.0,328.0"
  expect tab.count(css(".pips .free")) == 1 and tab.count(css(".pips span")) == 2
}

test "two clicks pipe a brace, and a click on it nibbles it" {
  tab = open_tab("/")
  click_at(tab, 229.0, 556.0)
  click_at(tab, 574.0, 328.0)
  expect tab.count(css(".brace")) == 1
  click_at(tab, 400.0, 445.0)
  expect advice(tab) == "Yum. That's 41 cm back in the bag."
  expect figures(tab) == "2 free motions | 80 cm of icing left"
}

test "Escape calls off a drag" {
  tab = open_tab("/")
  point(tab, 229.0, 556.0)
  tab.pointer_down()
  point(tab, 574.0, 328.0)
  tab.press("escape")
  tab.pointer_up()
  expect tab.count(css(".brace, .nozzle")) == 0
}

test "a finger pipes a brace, unless its touch is interrupted" {
  tab = open_tab("/")
  is_interrupted = each(false, true)
  tab.finger_down(css("#board"), 229.0, 556.0)
  tab.finger_move(css("#board"), 574.0, 328.0)
  if is_interrupted { tab.cancel_touch() } else { tab.finger_up() }
  expect tab.count(css(".brace")) == Int(not is_interrupted) and tab.count(css(".nozzle")) == 0
}

test "two taps of a finger pipe just one brace, and a tap on it nibbles it" {
  tab = open_tab("/")
  tab.tap("Gumdrop A")
  tab.tap("Gumdrop D")
  expect figures(tab) == "1 free motion | 39 cm of icing left" and tab.count(css(".nozzle")) == 0
  tab.tap("Nibble brace AD")
  expect figures(tab) == "2 free motions | 80 cm of icing left"
}

test "a second finger on another gumdrop pipes nothing" {
  tab = open_tab("/")
  tab.finger_down(css("#board"), 229.0, 556.0)
  tab.finger_down(css("#board"), 574.0, 328.0, finger: 2)
  tab.finger_up(finger: 2)
  tab.finger_up()
  expect figures(tab) == "2 free motions | 80 cm of icing left"
}

test "Space pipes and nibbles, and Enter that's held down counts once" {
  tab = open_tab("/")
  for gumdrop in ["Gumdrop C", "Gumdrop F"] { tab.press_in(gumdrop, "space") }
  expect icing_on(tab) == "CF"
  expect figures(tab) == "1 free motion | 49 cm of icing left"
  tab.press_in("Nibble brace CF", "space")
  expect figures(tab) == "2 free motions | 80 cm of icing left"
  tab.focus("Gumdrop A")
  tab.key_down("enter")
  for _ in 0..4 {
    expect text_of(tab, "[aria-pressed=true]") == "A" and tab.count(css(".nozzle")) == 1
    expect text_of(tab, ".gumdrop:has(.reachable)") == "D"
    tab.key_repeat("enter")
  }
}

test "a right click nibbles nothing, and calls off a brace that's begun" {
  set_time_limit(120s)
  tab = open_tab("/")
  tab.set_reduced_motion(true)
  pipe(tab, "CF")
  tab.right_click("Nibble brace CF")
  expect icing_on(tab) == "CF"
  tab.click("Gumdrop A")
  expect tab.count(css(".nozzle")) == 1
  tab.right_click("Gumdrop D")
  expect tab.count(css(".nozzle")) == 0 and icing_on(tab) == "CF"
  expect figures(tab) == "1 free motion | 49 cm of icing left"
}
