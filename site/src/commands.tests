import test_tabs { css, open_tab, wait }
import ./playing { advice, bars_with, figures, pipe }

with test_tabs

test "undo and redo step through piping, nibbling and starting over, but not refusals" {
  tab = open_tab("/")
  expect tab.is_disabled("Undo") and tab.is_disabled("Start over")
  pipe(tab, "AD CF AE")
  tab.press_in("Nibble brace AD", "enter")
  tab.click("Start over")
  tab.press("s")
  for expected in ["CF", "AD CF", "AD", ""] {
    tab.click("Undo")
    expect bars_with(tab, ".brace", "AD CF") == expected
  }

  expect tab.is_disabled("Undo")
  tab.press("ctrl+shift+z")
  tab.reload()
  expect figures(tab) == "1 free motion | 39 cm of icing left"
}

test "undo never brings back another house" {
  tab = open_tab("/")
  pipe(tab, "AD")
  tab.click("Reindeer Barn")
  tab.press("ctrl+z")
  expect figures(tab) == "4 free motions | 200 cm of icing left"
}

test "a hint stays drawn while its brace is piped" {
  tab = open_tab("/")
  tab.click("Hint")
  expect advice(tab) == "Try a brace from C to F."
  pipe(tab, "C")
  wait(3s)
  expect tab.attribute(css(".hint"), "points") == "227.0,342.0 487.0,173.0"
  pipe(tab, "F")
  expect tab.count(css(".hint")) == 0
}

test "G lets go, and calls off a brace that's half piped" {
  tab = open_tab("/")
  pipe(tab, "A")
  tab.press("g")
  expect tab.is_visible("Keep piping") and tab.count(css(".nozzle")) == 0
}

test "choosing the house that's already open keeps its undo" {
  tab = open_tab("/")
  pipe(tab, "AD")
  tab.click(css("nav [aria-current=true]"))
  tab.click("Undo")
  expect figures(tab) == "2 free motions | 80 cm of icing left"
}

test "Undo brings back what Start over took, after a visit to another house" {
  tab = open_tab("/")
  tab.click("Nutcracker Hall")
  pipe(tab, "DH GK")
  tab.press("s")
  tab.click("Sugar Mill")
  expect tab.is_disabled("Undo")
  tab.click("Nutcracker Hall")
  expect tab.is_enabled("Undo")
  tab.click("Undo")
  expect figures(tab) == "6 free motions | 128 cm of icing left"
  tab.click("Undo")
  expect figures(tab) == "7 free motions | 148 cm of icing left"
  tab.click("Sugar Mill")
  expect tab.is_disabled("Redo")
  tab.click("Nutcracker Hall")
  tab.click("Redo")
  expect bars_with(tab, ".brace", "DH GK") == "DH GK"
}

test "Undo brings back what Start over took, after a reload" {
  tab = open_tab("/")
  tab.click("Nutcracker Hall")
  pipe(tab, "DH GK")
  for key in each("s", "s s g", "s ctrl+z ctrl+shift+z").words() { tab.press(key) }
  for _ in 0..2 { tab.reload() }
  expect figures(tab) == "8 free motions | 170 cm of icing left" and tab.is_enabled("Undo")
  tab.click("Undo")
  expect figures(tab) == "6 free motions | 128 cm of icing left"
  tab.reload()
  expect bars_with(tab, ".brace", "DH GK") == "DH GK" and tab.is_disabled("Undo")
}
