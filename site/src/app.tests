import test_tabs { css, open_tab }
import ./playing { advice, click_at, figures, line_of, pipe, point, text_of }
import ./rules/houses { houses }

with test_tabs

test "the first house is drawn from its plan" {
  tab = open_tab("/")
  expect tab.texts(css(".gumdrop")) == ["A", "B", "C", "D", "E", "F"]
  expect tab.count(css(".stick")) == 6 and tab.count(css(".window")) == 4
}

test "a drag shows what a brace will cost, and then pipes it" {
  tab = open_tab("/")
  expect figures(tab) == "2 free motions | 80 cm of icing left"
  point(tab, 229.0, 556.0)
  tab.pointer_down()
  expect text_of(tab, ".gumdrop:has(.reachable)") == "D"
  point(tab, 560.0, 340.0)
  expect advice(tab) == "Brace AD takes 41 cm of icing." and text_of(tab, ".nozzle text") == "41 cm"
  tab.pointer_up()
  expect figures(tab) == "1 free motion | 39 cm of icing left"
  expect line_of(tab, "AD") == "229.0,556.0 574.0,328.0"
  expect tab.count(css(".pips .free")) == 1 and tab.count(css(".pips span")) == 2
}

test "two clicks pipe a brace, and a click on it nibbles it" {
  tab = open_tab("/")
  click_at(tab, 229.0, 556.0)
  click_at(tab, 574.0, 328.0)
  expect tab.count(css(".brace")) == 1
  click_at(tab, 400.0, 445.0)
  expect advice(tab) == "Yum. That's 41 cm back in the bag."
  expect figures(tab) == "2 free motions | 80 cm of icing left"
}

test "a brace that's refused says why, and costs nothing" {
  tab = open_tab("/")
  pipe(tab, "AD")
  for (brace, reason) in [
    ("BC", "That would cross brace AD."),
    ("DA", "You've already piped that one."),
    ("CD", "There's already a stick there."),
    ("AB", "Icing can't cover a door."),
    ("AF", "Icing can't cover a window."),
  ] {
    pipe(tab, brace)
    expect advice(tab) == reason
  }

  expect figures(tab) == "1 free motion | 39 cm of icing left"
}

test "Escape calls off a drag" {
  tab = open_tab("/")
  point(tab, 229.0, 556.0)
  tab.pointer_down()
  point(tab, 574.0, 328.0)
  tab.press("escape")
  tab.pointer_up()
  expect tab.count(css(".brace, .nozzle")) == 0
}

test "a finger pipes a brace, unless its touch is interrupted" {
  tab = open_tab("/")
  is_interrupted = each(false, true)
  tab.finger_down(css("#board"), 229.0, 556.0)
  tab.finger_move(css("#board"), 574.0, 328.0)
  if is_interrupted { tab.cancel_touch() } else { tab.finger_up() }
  expect tab.count(css(".brace")) == Int(not is_interrupted) and tab.count(css(".nozzle")) == 0
}

test "every house in the village opens" {
  tab = open_tab("/")
  for house in houses {
    tab.click(house.name)
    expect text_of(tab, "h2") == house.name
    expect tab.attribute(css("nav [aria-current=true]"), "aria-label") == house.name
    expect tab.count(css(".stick")) == house.sticks.size
    expect tab.count(css(".window")) == house.windows.size
  }
}

test "a brace that's begun in one house isn't carried to the next" {
  tab = open_tab("/")
  tab.click("Nutcracker Hall")
  pipe(tab, "T")
  expect tab.count(css(".nozzle")) == 1
  tab.click("Reindeer Barn")
  expect tab.count(css(".nozzle")) == 0
}

test "a brace can't run over a gumdrop, or take more than the bag has" {
  tab = open_tab("/")
  tab.click("Baker's Cottage")
  pipe(tab, "DF")
  expect advice(tab) == "Gumdrop E is in the way."
  pipe(tab, "CE BC FG")
  expect advice(tab) == "That takes 45 cm, and the bag has 31 cm left."
}
