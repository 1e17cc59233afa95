// The page as a whole. Each part of it has its own tests, beside its code.
import test_tabs { BrowserTab, css, open_tab, wait }
import ./playing { advice, figures, text_of }
import ./rules/houses { houses }
import ./rules/referee { every_pair }
import ./storing { store_house }
import ./watching { count_on, drawn_on, expect_truth_on }

with test_tabs

test "the first house is drawn from its plan" {
  tab = open_tab("/")
  expect tab.texts(css(".gumdrop")) == ["A", "B", "C", "D", "E", "F"]
  expect tab.count(css(".stick")) == 6 and tab.count(css(".window")) == 4
}

test "the first house is won just as README.md says" {
  set_time_limit(120s)
  tab = open_tab("/")
  expect text_of(tab, "h2") == "The Sliding Roof"
  expect figures(tab) == "2 free motions | 80 cm of icing left"
  click_slowly(tab, ["Let go"])
  expect advice(tab).starts_with("It sags")
  click_slowly(tab, ["Keep piping", "Gumdrop C", "Gumdrop F"])
  expect figures(tab) == "1 free motion | 49 cm of icing left"
  click_slowly(tab, ["Gumdrop A", "Gumdrop D"])
  expect figures(tab) == "0 free motions | 8 cm of icing left"
  expect tab.count(css(".stick[data-tint=mint]")) == 6
  click_slowly(tab, ["Let go"])
  expect tab.count(css(".window.lit")) == 4
  expect advice(tab) == "It stands, on the least icing possible. Three stars!"
}

// Quick clicks in one place would count once.
fn click_slowly(tab: BrowserTab, targets: [Str]) {
  for target in targets {
    tab.click(target)
    wait(1s)
  }
}

test "random clicks and keys never break the page, or its three rules" {
  set_time_limit(240s)
  tab = open_tab("/")

  // Random steps seldom pipe a brace, so one run starts with some on every house.
  if each(false, true) { ice_the_village(tab) }
  var before = drawn_on(tab), count_before = count_on(tab)
  for _ in 0..60 {
    tab.run_random_steps(1)
    (drawn, count) = (drawn_on(tab), count_on(tab))
    expect_truth_on(tab, drawn)
    if drawn.house == before.house and before.braces.all(brace => drawn.braces.has(brace)) {
      expect count <= count_before
    }

    (before, count_before) = (drawn, count)
  }
}

// Each house gets its recipe, or all but one brace of it, and then whatever else will fit.
fn ice_the_village(tab: BrowserTab) {
  for number, house in houses {
    store_house(tab, house.name, braces: house.recipe[number % 2..] + every_pair(house))
  }

  tab.reload()
  expect count_on(tab) == 0
}
