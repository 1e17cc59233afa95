import test_tabs { css, open_tab }
import ./playing { text_of }

with test_tabs

test "the help opens and closes, and keeps the game's keys while it's open" {
  tab = open_tab("/")
  tab.click("How to play")
  tab.press("g")
  tab.click("Back to the house")
  expect tab.count(css("dialog")) == 0 and tab.is_visible("Let go")
}

test "the help explains swapping" {
  tab = open_tab("/")
  tab.click("How to play")
  expect text_of(tab, "dialog ol").contains("Swap. Pipe across your own icing")
}

test "the help explains the oven" {
  tab = open_tab("/")
  tab.click("How to play")
  expect tab.has_text(css("dialog"), "Choose a size and a number from 1 to 366, or Today.")
}
