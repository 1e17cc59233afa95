import test_tabs { BrowserTab, css, open_tab, wait }
import vectors { vec2 }
import ../playing { advice, figures, gumdrop, line_of, open_house, pipe, point, spot_on }
import ../rules/house { House, letter, name_of }
import ../rules/houses { houses }
import ../rules/samples { sample_houses }
import ./pose { spot_of }

with test_tabs

// How far from home the furthest gumdrop is drawn.
fn sag_on(tab: BrowserTab, house: House) -> F64 {
  var furthest = 0.0
  for at, joint in house.joints {
    furthest = max(furthest, (spot_on(tab, at) - spot_of(joint.at)).length())
  }

  furthest
}

test "with less motion, the chapel is seen to lean when it has no prop" {
  tab = open_tab("/")
  tab.set_reduced_motion(true)
  tab.click("Candle Chapel")
  pipe(tab, "DL HK")
  tab.click("Let go")
  wait(1s)
  expect sag_on(tab, houses[2]) > 20.0
}

test "with less motion, a house that lacks any one brace is shown sagging, in a still picture" {
  set_time_limit(240s)
  house = sample_houses[each(0..sample_houses.size)]
  tab = open_tab("/")
  tab.set_reduced_motion(true)
  open_house(tab, house.name)
  pipe(tab, house.recipe.map(name_of).join(" "))
  for missing in house.recipe {
    tab.press("g")
    expect sag_on(tab, house) == 0.0
    tab.press_in("Nibble brace {name_of(missing)}", "enter")
    sag = sag_on(tab, house)
    wait(1s)
    expect sag > 20.0 and sag_on(tab, house) == sag
    tab.press("ctrl+z")
  }
}

test "the keyboard can tug a gumdrop either way, as the advice says to" {
  set_time_limit(240s)
  tab = open_tab("/")
  pipe(tab, "AD")
  tab.click("Let go")
  wait(13s)
  tab.press_in("Gumdrop E, loose", "left")
  wait(1s)
  expect spot_on(tab, 4).x < 309.0 - 20.0
  tab.press("right")
  wait(1s)
  expect spot_on(tab, 4).x > 309.0 + 20.0

  // The tug ends by itself, so the roof settles in one place whichever way it was pulled.
  wait(13s)
  hanging = spot_on(tab, 4)
  tab.press("left")
  wait(14s)
  expect (spot_on(tab, 4) - hanging).length() < 2.0
}

test "an arrow key tugs any gumdrop as a drag that way does" {
  set_time_limit(240s)
  (key, way) = each(
    ("left", vec2(-1.0, 0.0)),
    ("right", vec2(1.0, 0.0)),
    ("up", vec2(0.0, -1.0)),
    ("down", vec2(0.0, 1.0)),
  )
  tab = open_tab("/")

  // Each tug then starts from the same still picture.
  tab.set_reduced_motion(true)
  for joint in 0..houses[0].joints.size {
    tab.press("g")
    start = spot_on(tab, joint)
    point(tab, start.x, start.y)
    tab.pointer_down()
    point(tab, start.x + 150.0 * way.x, start.y + 150.0 * way.y)
    wait(400ms)
    dragged = spot_on(tab, joint)
    tab.pointer_up()
    for _ in 0..2 { tab.press("g") }
    tab.press_in(gumdrop(letter(joint)), key)
    wait(400ms)
    expect (spot_on(tab, joint) - dragged).length() <= (dragged - start).length() / 4.0
    tab.press("g")
  }
}

test "the keep sags plainly, and its gumdrops stay wholly on the board, on a phone too" {
  set_time_limit(240s)
  tab = open_tab("/")
  tab.resize(each(1280, 390), 800)
  tab.set_frame_rate(10)
  tab.click("Marzipan Keep")
  pipe(tab, "JR LR OR QS ST")
  expect figures(tab) == "1 free motion | 3 cm of icing left"
  wait(3s)
  tab.press("g")
  var deepest = 0.0
  for step in 0..26 {
    wait(500ms)
    if step < 6 {
      deepest = max(deepest, (spot_on(tab, 12) - vec2(62.0, 138.0)).length())
    }

    board = tab.bounding_box(css("#board"))
    for box in tab.bounding_boxes(css(".jelly, .gumdrop .loose")) {
      expect board.x < box.x and box.x + box.width < board.x + board.width
      expect board.y < box.y and box.y + box.height < board.y + board.height
    }
  }

  expect deepest > 20.0
}

test "letting go sags the loose roof but not the braced walls, until the house is held again" {
  tab = open_tab("/")
  (eaves, ridge) = ("227.0,342.0 574.0,328.0", "309.0,165.0 487.0,173.0")
  pipe(tab, "AD")
  tab.click("Let go")
  wait(3s)
  expect advice(tab)
    == "It sags, with 1 motion still free. Arrows mark the loose gumdrops. Tug one."
  expect line_of(tab, "CD") == eaves and line_of(tab, "EF") != ridge
  expect tab.count(css(".window.lit")) == 0
  tab.click("Keep piping")
  wait(3s)
  expect line_of(tab, "EF") == ridge
}

test "a house that stands lights up, and sags if a brace is then nibbled" {
  tab = open_tab("/")
  ridge = "309.0,165.0 487.0,173.0"
  pipe(tab, "AD CF")
  expect advice(tab) == "Nothing can move now. Let go!"
  tab.click("Let go")
  wait(2s)
  expect line_of(tab, "EF") == ridge and tab.count(css(".window.lit")) == 4
  tab.press_in("Nibble brace CF", "enter")
  wait(3s)
  expect line_of(tab, "EF") != ridge and tab.count(css(".window.lit")) == 0
}

test "after letting go, a drag tugs the house either way, and pipes nothing" {
  set_time_limit(240s)
  tab = open_tab("/")
  pipe(tab, "AD")
  wait(3s)
  at_home = tab.bounding_box(gumdrop("E")).x
  tab.click("Let go")
  point(tab, 309.0, 165.0)
  tab.pointer_down()
  point(tab, 200.0, 150.0)
  wait(1s)
  expect tab.bounding_box(gumdrop("E")).x < at_home - 20.0
  point(tab, 574.0, 328.0)
  wait(1s)
  expect tab.bounding_box(gumdrop("E")).x > at_home + 20.0
  tab.pointer_up()
  expect tab.count(css(".brace")) == 1
}

test "a house slips as it's opened, unless someone has asked for less motion" {
  tab = open_tab("/")
  is_reduced = each(false, true)
  tab.set_reduced_motion(is_reduced)
  tab.click("Baker's Cottage")
  wait(1s)
  expect (line_of(tab, "GH") == "264.0,180.0 552.0,181.0") == is_reduced
}

test "the largest house sags, and a smaller one can be opened in the middle of that" {
  set_time_limit(240s)
  tab = open_tab("/")
  tab.click("Nutcracker Hall")
  pipe(tab, "DH GK GL JO LQ OR PT")
  tab.click("Let go")
  wait(2s)
  tab.click("The Sliding Roof")
  wait(4s)
  expect tab.is_visible("Let go") and line_of(tab, "EF") == "309.0,165.0 487.0,173.0"
}
