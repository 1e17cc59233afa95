import test_tabs { css, open_tab }
import ./playing { pipe, text_of }

with test_tabs

test "every house in the village opens" {
  tab = open_tab("/")
  for house in houses {
    tab.click(house.name)
    expect text_of(tab, "h2") == house.name
    expect tab.attribute(css("nav [aria-current=true]"), "aria-label") == house.name
    expect tab.count(css(".stick")) == house.sticks.size
    expect tab.count(css(".window")) == house.windows.size
  }
}

test "a brace that's begun in one house isn't carried to the next" {
  tab = open_tab("/")
  tab.click("Nutcracker Hall")
  pipe(tab, "T")
  expect tab.count(css(".nozzle")) == 1
  tab.click("Reindeer Barn")
  expect tab.count(css(".nozzle")) == 0
}
