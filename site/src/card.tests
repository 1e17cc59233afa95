import test_tabs { BrowserTab, css, open_tab, wait }
import ./playing { advice, follow_hints, open_house, pipe, text_of }
import ./rules/house { name_of }
import ./rules/houses { houses }
import ./rules/samples { sample_houses }
import ./storing { store_house, store_open_house }

with test_tabs

// These are all on the screen, each below the one before.
fn expect_first_screen(tab: BrowserTab) {
  var bottom = 0.0
  for part in ["header", ".stage", "h2", ".figures", ".goals", ".buttons"] {
    box = tab.bounding_box(css(part))
    expect box.y >= bottom
    bottom = box.y + box.height
  }

  expect bottom <= 800.0 and tab.bounding_box(css(".tools")).y >= bottom
}

test "on a phone, the name, the figures and the goals come before Let go, with no scrolling" {
  set_time_limit(120s)
  tab = open_tab("/")
  tab.resize(390, 800)
  expect_first_screen(tab)
}

test "every house fits a phone's first screen, whether it's held, sags or stands" {
  set_time_limit(240s)
  house = sample_houses[each(0..sample_houses.size)]
  tab = open_tab("/")
  tab.resize(390, 800)
  store_open_house(tab, house.name)
  tab.reload()
  expect tab.texts(css("h2")) == [house.name]
  expect_first_screen(tab)
  for braces in ["", house.recipe.map(name_of).join(" ")] {
    pipe(tab, braces)
    tab.press("g")
    expect_first_screen(tab)
  }
}

test "on a phone, a house that's opened from the oven is brought into view" {
  set_time_limit(120s)
  tab = open_tab("/")
  tab.resize(390, 800)
  for target in ["Fresh from the oven", "Palace", "Today", "Open"] { tab.tap(target) }
  wait(1s)
  button = tab.bounding_box("Let go")
  expect tab.bounding_box(css("#board")).y > -1.0 and button.y + button.height <= 800.0
  expect not tab.overflows_horizontally(css("html"))
}

test "with the village done, a fresh house gets the usual verdict, and fits the first screen" {
  set_time_limit(120s)
  tab = open_tab("/")
  tab.resize(390, 800)
  for house in houses { store_house(tab, house.name, stars: 3) }
  tab.reload()
  open_house(tab, "Cottage No. 1")
  follow_hints(tab)
  tab.press("g")
  expect advice(tab) == "It stands, on the least icing possible. Three stars!"
  expect text_of(tab, "#total, #fresh-total") == "36 of 36 stars | 3 fresh stars"
  tab.scroll_by(css(".recipe"), 0.0, -800.0)
  wait(1s)
  expect_first_screen(tab)
}

test "on a phone, the board and its main button fit on the screen together" {
  set_time_limit(240s)
  tab = open_tab("/")
  tab.resize(360, 640)
  tab.click("Nutcracker Hall")
  wait(1s)
  button = tab.bounding_box("Let go")
  expect tab.bounding_box(css("#board")).y > -1.0 and button.y + button.height <= 640.0
  expect not tab.overflows_horizontally(css("html"))
}

test "the bag's gauge shows the share that's left" {
  tab = open_tab("/")
  pipe(tab, "CF")
  expect tab.count(css(".bag span[style*='61%']")) == 1
}
