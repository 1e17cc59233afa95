import test_tabs { BrowserTab, css, open_tab, wait }
import ./playing { advice, bars_with, click_at, figures, pipe, point, text_of }

with test_tabs

test "a double click on Let go lets go, and doesn't go on to the next house" {
  set_time_limit(120s)
  tab = open_tab("/")
  pipe(tab, "AD")
  tab.double_click("Let go")
  expect advice(tab).starts_with("It sags, with 1 motion still free.")
  wait(1s)
  pipe(tab, "CF")
  tab.point_at("Let go", 230.0, 25.0)
  tab.double_click("Let go")
  expect text_of(tab, "h2") == "The Sliding Roof" and tab.count(css(".goals .earned")) == 3
  wait(1s)
  tab.click("Next house")
  expect text_of(tab, "h2") == "Baker's Cottage"
}

test "a double click on a brace spares its neighbor, and one on Undo takes two steps" {
  set_time_limit(120s)
  tab = open_tab("/")
  tab.click("Nutcracker Hall")
  pipe(tab, "FR FO")
  wait(3s)
  point(tab, 253.0, 374.0)
  tab.double_click(css("#board"))
  expect bars_with(tab, ".brace", "FR FO") == "FO" and tab.count(css(".nozzle")) == 0
  expect figures(tab) == "7 free motions | 143 cm of icing left"
  wait(1s)
  click_at(tab, 253.0, 374.0)
  expect tab.count(css(".brace")) == 0
  tab.double_click("Undo")
  expect figures(tab) == "6 free motions | 114 cm of icing left"
}
