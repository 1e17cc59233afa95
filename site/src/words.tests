import test_tabs { open_tab }
import ./playing { advice, figures, pipe }

with test_tabs

test "a brace that's refused says why, and costs nothing" {
  tab = open_tab("/")
  pipe(tab, "AD")
  for (brace, reason) in [
    ("DA", "You've already piped that one."),
    ("CD", "There's already a stick there."),
    ("AB", "Icing can't cover a door."),
    ("AF", "Icing can't cover a window."),
  ] {
    pipe(tab, brace)
    expect advice(tab) == reason
  }

  expect figures(tab) == "1 free motion | 39 cm of icing left"
}

test "a brace can't run over a gumdrop, or take more than the bag has" {
  tab = open_tab("/")
  tab.click("Baker's Cottage")
  pipe(tab, "DF")
  expect advice(tab) == "Gumdrop E is in the way."
  pipe(tab, "CE BC FG")
  expect advice(tab) == "That takes 45 cm, and the bag has 31 cm left."
}
