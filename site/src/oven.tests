import clock { FakeClock }
import test_tabs { BrowserTab, css, open_blank_tab, open_tab, wait }
import time
import ./playing { advice, braces_on, figures, follow_hints, open_house, pipe, take_hint, text_of }
import ./rules/fresh/baking { bake }
import ./rules/fresh/taster { greedy_endings }
import ./rules/house { name_of }
import ./rules/referee { Referee }
import ./watching { count_on, drawn_on, expect_truth_on }

with test_tabs

const oven = "Fresh from the oven"

// Each house that the oven lists, with the stars that it's drawn with.
fn shelf_on(tab: BrowserTab) -> Text {
  tab.press_in(oven, "enter")
  var rows = List<Text>()
  for at, title in tab.texts(css(".shelf li")) {
    row = ".shelf li:nth-child({at + 1})"
    stars = tab.count(css("{row} .earned"))
    expect tab.attribute(css("{row} button"), "aria-description") == "{stars} of 3 stars"
    rows.push("{title}: {stars}")
  }

  tab.press("escape")
  rows.join(", ")
}

fn number_in(tab: BrowserTab, selector: Str) -> Int {
  text_of(tab, selector).words().list().filter_map(word => word.to_int())[0]
}

test "on 1 March, Manor and Today open Manor No. 60, by pointer, touch or keyboard" {
  set_time_limit(120s)
  tab = open_tab("/")
  match each("pointer", "touch", "keyboard") {
    "pointer" => for target in [oven, "Manor", "Today", "Open"] { tab.click(target) }
    "touch" => for target in [oven, "Manor", "Today", "Open"] { tab.tap(target) }
    else => {
      tab.press_in(oven, "enter")
      for key in "right tab tab enter tab tab enter".words() { tab.press(key) }
    }
  }

  expect text_of(tab, "h2") == "Manor No. 60" and tab.count(css("dialog")) == 0
  expect tab.count(css(".gumdrop")) is 12..=15 and count_on(tab) is 5 | 6
  expect number_in(tab, ".goals li:nth-child(2) span") == count_on(tab)
  expect number_in(tab, "#bag b") - number_in(tab, ".goals li:nth-child(3) span") is 10..=30
  expect tab.count(css("nav [aria-current=true]")) == 0
}

fn clock_at(moment: Str) -> FakeClock {
  FakeClock { ms: (time.parse(moment) else panic("that isn't a moment")).ms() }
}

fn today_on(tab: BrowserTab) -> Text {
  for button in [oven, "Today"] { tab.press_in(button, "enter") }
  today = tab.value(css("#oven-number"))
  tab.press("escape")
  today
}

fn tab_in(zone: Str) -> BrowserTab {
  tab = open_blank_tab(browser: zone)
  tab.set_time_zone(zone)
  tab.visit("/")
  tab
}

test "Today goes by the device's date" with Clock = clock_at("2027-12-25T02:00:00Z") {
  set_time_limit(120s)
  expect today_on(tab_in("Europe/London")) == "359"
  expect today_on(tab_in("America/New_York")) == "358"
}

test "a leap year ends on 366, and Today moves on in a page that's left open"
    with Clock = clock_at("2028-12-31T23:59:00Z") {
  set_time_limit(120s)
  tab = open_tab("/")
  expect today_on(tab) == "366"
  wait(2m)
  expect today_on(tab) == "1"
}

test "any other entry is refused with the reason, and the open house is left alone" {
  set_time_limit(120s)
  tab = open_tab("/")
  pipe(tab, "AD")
  tab.click(oven)
  for (entry, reason) in [
    ("0", "No house has that number. They run from 1 to 366."),
    ("367", "No house has that number. They run from 1 to 366."),
    ("-3", "No house has that number. They run from 1 to 366."),
    ("8.5", "That isn't a whole number in digits. Enter one from 1 to 366."),
    ("eight", "That isn't a whole number in digits. Enter one from 1 to 366."),
    ("six", "That isn't a whole number in digits. Enter one from 1 to 366."),
    ("", "The number is blank. Enter one from 1 to 366, or choose Today."),
  ] {
    tab.type(css("#oven-number"), entry)
    expect text_of(tab, "#oven-refusal") == ""
    tab.click("Open")
    expect text_of(tab, "#oven-refusal") == reason
  }

  // G, H and S are the game's keys too.
  tab.click("Close")
  expect text_of(tab, "h2") == "The Sliding Roof" and tab.count(css(".let-go, .hint")) == 0
  expect figures(tab) == "1 free motion | 39 cm of icing left"
  tab.click("Undo")
  expect figures(tab) == "2 free motions | 80 cm of icing left"
}

test "the last palace earns three fresh stars by its hints, and leads to the first" {
  set_time_limit(120s)
  tab = open_tab("/")
  expect shelf_on(tab) == "" and text_of(tab, "#fresh-total") == "0 fresh stars"
  open_house(tab, "Palace No. 366")
  follow_hints(tab)
  tab.press("g")
  expect advice(tab) == "It stands, on the least icing possible. Three stars!"
  expect number_in(tab, ".goals li:nth-child(3) span") == drawn_on(tab).icing_used()
  expect text_of(tab, "#total, #fresh-total") == "0 of 36 stars | 3 fresh stars"
  expect shelf_on(tab) == "Palace No. 366: 3"
  tab.double_click("Next house")
  expect text_of(tab, "h2") == "Palace No. 1" and tab.count(css(".let-go, .nozzle")) == 0
  expect shelf_on(tab) == "Palace No. 366: 3"
}

test "the cheapest braces sag or earn two stars through every tie, and hints go on to three" {
  set_time_limit(240s)
  (size, number) = each(
    (Kind.manor, 1),
    (Kind.manor, 8),
    (Kind.manor, 366),
    (Kind.palace, 1),
    (Kind.palace, 8),
    (Kind.palace, 359),
  )
  house = bake(Name { kind: size, number })
  tab = open_tab("/")
  open_house(tab, house.name)
  endings = greedy_endings(Referee { house })
  for braces in Set.of(endings.map(ending => ending.braces.map(name_of).sorted().join(" "))) {
    tab.press("s")
    pipe(tab, braces)
    tab.press("g")
    expect_truth_on(tab, drawn_on(tab))
    expect tab.count(css(".goals .earned")) is 0 | 2
    follow_hints(tab)
    tab.press("g")
    expect tab.count(css(".goals .earned")) == 3
  }
}

test "a fresh house keeps its own icing and Undo, through a reload and among tabs" {
  set_time_limit(120s)
  tab = open_tab("/")
  open_house(tab, "Manor No. 8")
  for _ in 0..2 { expect take_hint(tab) }
  both = braces_on(tab)
  tab.click("Start over")
  open_house(tab, "Cottage No. 8")
  expect tab.is_disabled("Undo") and take_hint(tab)
  cottage = drawn_on(tab)
  tab.reload()
  expect drawn_on(tab) == cottage and cottage.braces.size == 1
  open_house(tab, "Manor No. 8")
  expect tab.count(css(".brace")) == 0
  tab.click("Undo")
  expect braces_on(tab) == both and both.size == 2

  second = open_tab("/")
  open_house(second, "Manor No. 8")
  second.press_in("Nibble brace {name_of(both[0])}", "enter")
  expect braces_on(tab) == both[1..] and braces_on(second) == both[1..]
  expect tab.is_disabled("Undo")
}

test "the oven lists just the fresh houses with icing or stars, in order, and returns to one" {
  set_time_limit(120s)
  tab = open_tab("/")
  pipe(tab, "AD CF")
  tab.press("g")
  for (title, keys) in [
    ("Palace No. 3", ""), ("Manor No. 10", ""), ("Manor No. 9", "g"), ("Manor No. 2", "s g"),
  ] {
    open_house(tab, title)
    expect take_hint(tab)
    for key in keys.words() { tab.press(key) }
  }

  open_house(tab, "Cottage No. 366")
  follow_hints(tab)
  for key in ["g", "s"] { tab.press(key) }
  expect shelf_on(tab) == "Cottage No. 366: 3, Manor No. 9: 0, Manor No. 10: 0, Palace No. 3: 0"
  expect text_of(tab, "#total, #fresh-total") == "3 of 36 stars | 3 fresh stars"
  for button in [oven, "Manor No. 10"] { tab.click(button) }
  expect text_of(tab, "h2") == "Manor No. 10" and tab.count(css(".brace")) == 1
}

test "Enter opens a number with spaces, a sign and zeros, and the oven keeps only the size" {
  set_time_limit(120s)
  tab = open_tab("/")
  for target in [oven, "Palace"] { tab.click(target) }
  tab.type(css("#oven-number"), " +008 ")
  tab.press("enter")
  expect text_of(tab, "h2") == "Palace No. 8"
  expect figures(tab) == "7 free motions | 144 cm of icing left"
  tab.press_in(oven, "enter")
  expect tab.is_checked("Palace") and tab.value(css("#oven-number")) == ""
  expect tab.count(css(".shelf li")) == 0
}
