import test_tabs { css, open_tab, wait }
import ../playing { advice, loose_on, pipe, text_of }

with test_tabs

test "a house that hardly sags has its loose gumdrops marked, and one that only just stands has none" {
  set_time_limit(120s)
  tab = open_tab("/")
  if each(false, true) { tab.set_reduced_motion(true) }
  for (house, braces, loose, stars) in [
    ("Marzipan Keep", "DG FM GP NQ OR", "IJKLMNOPQRST", 0),
    ("The Tall Fir", "BC AE AI EI FJ CM", "FHJKLM", 0),
    ("Candle Chapel", "DL CK JK", "", 2),
  ] {
    tab.click(house)
    pipe(tab, braces)
    tab.click("Let go")
    expect loose_on(tab) == loose and tab.count(css(".goals .earned")) == stars
  }
}

test "the marks follow each nibble, are explained, and go when the house is held" {
  tab = open_tab("/")
  pipe(tab, "AD CF")
  tab.click("Let go")
  expect loose_on(tab) == ""
  tab.press_in("Nibble brace CF", "enter")
  expect loose_on(tab) == "EF"
  expect advice(tab).contains("Arrows mark the loose gumdrops.")
  expect text_of(tab, ".key li:has(.loose)") == "Loose gumdrop"
  tab.press_in("Nibble brace AD", "enter")
  expect loose_on(tab) == "CDEF"
  wait(1s)
  tab.click("Keep piping")
  expect loose_on(tab) == ""
}
