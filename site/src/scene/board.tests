import test_tabs { css, open_tab, wait }
import ../playing { advice, bars_with, click_at, loose_on, pipe, point, text_of }

with test_tabs

test "a house that hardly sags has its loose gumdrops marked, and one that only just stands has none" {
  set_time_limit(120s)
  tab = open_tab("/")
  if each(false, true) { tab.set_reduced_motion(true) }
  for (house, braces, loose, stars) in [
    ("Marzipan Keep", "DG FM GP NQ OR", "IJKLMNOPQRST", 0),
    ("The Tall Fir", "BC AE AI EI FJ CM", "FHJKLM", 0),
    ("Candle Chapel", "DL CK JK", "", 2),
  ] {
    tab.click(house)
    pipe(tab, braces)
    tab.click("Let go")
    expect loose_on(tab) == loose and tab.count(css(".goals .earned")) == stars
  }
}

test "the marks follow each nibble, are explained, and go when the house is held" {
  tab = open_tab("/")
  pipe(tab, "AD CF")
  tab.click("Let go")
  expect loose_on(tab) == ""
  tab.press_in("Nibble brace CF", "enter")
  expect loose_on(tab) == "EF"
  expect advice(tab).contains("Arrows mark the loose gumdrops.")
  expect text_of(tab, ".key li:has(.loose)") == "Loose: it can move"
  tab.press_in("Nibble brace AD", "enter")
  expect loose_on(tab) == "CDEF"
  wait(1s)
  tab.click("Keep piping")
  expect loose_on(tab) == ""
}

test "the gumdrop in a brace's way is marked, and the brace is drawn as refused, with its cost" {
  set_time_limit(120s)
  tab = open_tab("/")
  tab.set_reduced_motion(true)
  tab.click("Baker's Cottage")
  tab.click("Gumdrop D")
  tab.hover("Gumdrop F")
  expect advice(tab) == "Gumdrop E is in the way."
  expect text_of(tab, ".gumdrop:has(.blocking)") == "E"
  expect text_of(tab, ".nozzle.refused text") == "53 cm"
}

test "the window in a brace's way is marked before the brace is piped" {
  tab = open_tab("/")
  click_at(tab, 229.0, 556.0)
  point(tab, 577.0, 563.0)
  expect tab.count(css(".nozzle.refused")) == 1
  expect tab.count(css(".window.in-way")) == 1 and tab.count(css(".window.in-way .door")) == 1
}

test "two braces that hold one roof are both marked, until either is nibbled" {
  tab = open_tab("/")
  tab.click("Peppermint Row")
  pipe(tab, "MN CH OP")
  expect text_of(tab, "#motions") == "1 free motion"
  expect bars_with(tab, ".wasted", "MN CH OP") == "MN OP"
  expect advice(tab) == "You can do without any one of the 2 red braces. Tap one to nibble it."
  tab.press_in("Nibble wasted brace MN", "enter")
  expect text_of(tab, "#motions") == "1 free motion" and tab.count(css(".wasted")) == 0
  pipe(tab, "CD")
  expect advice(tab) == "Brace CD stops nothing. Tap it to nibble it off."
}
