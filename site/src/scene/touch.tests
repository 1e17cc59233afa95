// Gestures and keys on the board.
import test_tabs { css, open_tab }
import ../playing { figures, icing_on, pipe, text_of }

with test_tabs

test "Space pipes and nibbles, and Enter that's held down counts once" {
  tab = open_tab("/")
  for gumdrop in ["Gumdrop C", "Gumdrop F"] { tab.press_in(gumdrop, "space") }
  expect icing_on(tab) == "CF"
  expect figures(tab) == "1 free motion | 49 cm of icing left"
  tab.press_in("Nibble brace CF", "space")
  expect figures(tab) == "2 free motions | 80 cm of icing left"
  tab.focus("Gumdrop A")
  tab.key_down("enter")
  for _ in 0..4 {
    expect text_of(tab, "[aria-pressed=true]") == "A" and tab.count(css(".nozzle")) == 1
    expect text_of(tab, ".gumdrop:has(.reachable)") == "D"
    tab.key_repeat("enter")
  }
}

test "a right click nibbles nothing, and calls off a brace that's begun" {
  set_time_limit(120s)
  tab = open_tab("/")
  tab.set_reduced_motion(true)
  pipe(tab, "CF")
  tab.right_click("Nibble brace CF")
  expect icing_on(tab) == "CF"
  tab.click("Gumdrop A")
  expect tab.count(css(".nozzle")) == 1
  tab.right_click("Gumdrop D")
  expect tab.count(css(".nozzle")) == 0 and icing_on(tab) == "CF"
  expect figures(tab) == "1 free motion | 49 cm of icing left"
}
