import test_tabs { css, open_tab, wait }
import ../playing { advice, click_at, loose_on, pipe, spot_on, text_of }

with test_tabs

test "a house that hardly sags has its loose gumdrops marked, and one that only just stands has none" {
  set_time_limit(120s)
  tab = open_tab("/")
  if each(false, true) { tab.set_reduced_motion(true) }
  for (house, braces, loose, stars) in [
    ("Marzipan Keep", "DG FM GP NQ OR", "IJKLMNOPQRST", 0),
    ("The Tall Fir", "BC AE AI EI FJ CM", "FHJKLM", 0),
    ("Candle Chapel", "DL CK JK", "", 2),
  ] {
    tab.click(house)
    pipe(tab, braces)
    tab.click("Let go")
    expect loose_on(tab) == loose and tab.count(css(".goals .earned")) == stars
  }
}

test "the marks follow each nibble, are explained, and go when the house is held" {
  tab = open_tab("/")
  pipe(tab, "AD CF")
  tab.click("Let go")
  expect loose_on(tab) == ""
  tab.press_in("Nibble brace CF", "enter")
  expect loose_on(tab) == "EF"
  expect advice(tab).contains("Arrows mark the loose gumdrops.")
  expect text_of(tab, ".key li:has(.loose)") == "Loose: it can move"
  tab.press_in("Nibble brace AD", "enter")
  expect loose_on(tab) == "CDEF"
  wait(1s)
  tab.click("Keep piping")
  expect loose_on(tab) == ""
}

test "a press on a mark is for its gumdrop, and not for a brace that runs under it" {
  set_time_limit(120s)
  tab = open_tab("/")
  tab.set_reduced_motion(true)
  tab.click("Nutcracker Hall")
  pipe(tab, "FR")
  tab.press("g")
  spot = spot_on(tab, 17)
  click_at(tab, spot.x - 10.0, spot.y + 30.0)
  expect tab.count(css(".brace")) == 1 and tab.is_visible("Gumdrop R, loose")
}

test "the gumdrop in a brace's way is marked, and the brace is drawn as refused, with its cost" {
  set_time_limit(120s)
  tab = open_tab("/")
  tab.set_reduced_motion(true)
  tab.click("Baker's Cottage")
  tab.click("Gumdrop D")
  tab.hover("Gumdrop F")
  expect advice(tab) == "Gumdrop E is in the way."
  expect text_of(tab, ".gumdrop:has(.blocking)") == "E"
  expect text_of(tab, ".nozzle.refused text") == "53 cm"
}
