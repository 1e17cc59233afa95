import test_tabs { BrowserTab, css, open_tab, wait }
import ./playing { advice, bars_with, click_at, figures, gumdrop, line_of, pipe, point, text_of }
import ./rules/houses { houses }
import ./rules/referee { every_pair }
import ./scene/tints { Tint }
import ./storing { store_house }
import ./watching { count_on, drawn_on, expect_truth_on }

with test_tabs

test "the first house is drawn from its plan" {
  tab = open_tab("/")
  expect tab.texts(css(".gumdrop")) == ["A", "B", "C", "D", "E", "F"]
  expect tab.count(css(".stick")) == 6 and tab.count(css(".window")) == 4
}

test "a drag shows what a brace will cost, and then pipes it" {
  tab = open_tab("/")
  expect figures(tab) == "2 free motions | 80 cm of icing left"
  point(tab, 229.0, 556.0)
  tab.pointer_down()
  expect text_of(tab, ".gumdrop:has(.reachable)") == "D"
  point(tab, 560.0, 340.0)
  expect advice(tab) == "Brace AD takes 41 cm of icing." and text_of(tab, ".nozzle text") == "41 cm"
  tab.pointer_up()
  expect figures(tab) == "1 free motion | 39 cm of icing left"
  expect line_of(tab, "AD") == "229.0,556.0 574.0,328.0"
  expect tab.count(css(".pips .free")) == 1 and tab.count(css(".pips span")) == 2
}

test "two clicks pipe a brace, and a click on it nibbles it" {
  tab = open_tab("/")
  click_at(tab, 229.0, 556.0)
  click_at(tab, 574.0, 328.0)
  expect tab.count(css(".brace")) == 1
  click_at(tab, 400.0, 445.0)
  expect advice(tab) == "Yum. That's 41 cm back in the bag."
  expect figures(tab) == "2 free motions | 80 cm of icing left"
}

test "a brace that's refused says why, and costs nothing" {
  tab = open_tab("/")
  pipe(tab, "AD")
  for (brace, reason) in [
    ("DA", "You've already piped that one."),
    ("CD", "There's already a stick there."),
    ("AB", "Icing can't cover a door."),
    ("AF", "Icing can't cover a window."),
  ] {
    pipe(tab, brace)
    expect advice(tab) == reason
  }

  expect figures(tab) == "1 free motion | 39 cm of icing left"
}

test "Escape calls off a drag" {
  tab = open_tab("/")
  point(tab, 229.0, 556.0)
  tab.pointer_down()
  point(tab, 574.0, 328.0)
  tab.press("escape")
  tab.pointer_up()
  expect tab.count(css(".brace, .nozzle")) == 0
}

test "a finger pipes a brace, unless its touch is interrupted" {
  tab = open_tab("/")
  is_interrupted = each(false, true)
  tab.finger_down(css("#board"), 229.0, 556.0)
  tab.finger_move(css("#board"), 574.0, 328.0)
  if is_interrupted { tab.cancel_touch() } else { tab.finger_up() }
  expect tab.count(css(".brace")) == Int(not is_interrupted) and tab.count(css(".nozzle")) == 0
}

test "every house in the village opens" {
  tab = open_tab("/")
  for house in houses {
    tab.click(house.name)
    expect text_of(tab, "h2") == house.name
    expect tab.attribute(css("nav [aria-current=true]"), "aria-label") == house.name
    expect tab.count(css(".stick")) == house.sticks.size
    expect tab.count(css(".window")) == house.windows.size
  }
}

test "a brace that's begun in one house isn't carried to the next" {
  tab = open_tab("/")
  tab.click("Nutcracker Hall")
  pipe(tab, "T")
  expect tab.count(css(".nozzle")) == 1
  tab.click("Reindeer Barn")
  expect tab.count(css(".nozzle")) == 0
}

test "a brace can't run over a gumdrop, or take more than the bag has" {
  tab = open_tab("/")
  tab.click("Baker's Cottage")
  pipe(tab, "DF")
  expect advice(tab) == "Gumdrop E is in the way."
  pipe(tab, "CE BC FG")
  expect advice(tab) == "That takes 45 cm, and the bag has 31 cm left."
}

test "a braced roof is tinted as one piece, and turns mint when the walls are braced too" {
  tab = open_tab("/")
  sticks = "AC BD CD CE DF EF"
  expect bars_with(tab, "[data-tint=bare]", sticks) == sticks
  pipe(tab, "CF")
  expect bars_with(tab, "[data-tint=sky]", sticks) == "CD CE DF EF"
  expect tab.count(css(".glaze[data-tint=sky]")) == 1
  pipe(tab, "AD")
  expect bars_with(tab, "[data-tint=mint]", sticks) == sticks
}

test "the mill's cap and its three sails each have a tint of their own" {
  tab = open_tab("/")
  tab.click("Sugar Mill")
  sticks = "AC BD CD CE DE EF EG FG EH EI HI EJ EK JK"
  groups = Tint.all.map(tint => bars_with(tab, "[data-tint={tint.name}]", sticks))
  expect groups.filter(group => group != "").sorted()
    == ["AC BD", "CD CE DE", "EF EG FG", "EH EI HI", "EJ EK JK"]
}

test "two braces that hold one roof are both marked, until either is nibbled" {
  tab = open_tab("/")
  tab.click("Peppermint Row")
  pipe(tab, "MN CH OP")
  expect text_of(tab, "#motions") == "1 free motion"
  expect bars_with(tab, ".wasted", "MN CH OP") == "MN OP"
  expect advice(tab) == "You can do without any one of the 2 red braces. Tap one to nibble it."
  tab.press_in("Nibble wasted brace MN", "enter")
  expect text_of(tab, "#motions") == "1 free motion" and tab.count(css(".wasted")) == 0
  pipe(tab, "CD")
  expect advice(tab) == "Brace CD stops nothing. Tap it to nibble it off."
}

test "letting go sags the loose roof but not the braced walls, until the house is held again" {
  tab = open_tab("/")
  (eaves, ridge) = ("227.0,342.0 574.0,328.0", "309.0,165.0 487.0,173.0")
  pipe(tab, "AD")
  tab.click("Let go")
  wait(3s)
  expect advice(tab)
    == "It sags, with 1 motion still free. Arrows mark the loose gumdrops. Tug one."
  expect line_of(tab, "CD") == eaves and line_of(tab, "EF") != ridge
  expect tab.count(css(".window.lit")) == 0
  tab.click("Keep piping")
  wait(3s)
  expect line_of(tab, "EF") == ridge
}

test "a house that stands lights up, and sags if a brace is then nibbled" {
  tab = open_tab("/")
  ridge = "309.0,165.0 487.0,173.0"
  pipe(tab, "AD CF")
  expect advice(tab) == "Nothing can move now. Let go!"
  tab.click("Let go")
  wait(2s)
  expect line_of(tab, "EF") == ridge and tab.count(css(".window.lit")) == 4
  tab.press_in("Nibble brace CF", "enter")
  wait(3s)
  expect line_of(tab, "EF") != ridge and tab.count(css(".window.lit")) == 0
}

test "after letting go, a drag tugs the house either way, and pipes nothing" {
  set_time_limit(240s)
  tab = open_tab("/")
  pipe(tab, "AD")
  wait(3s)
  at_home = tab.bounding_box(gumdrop("E")).x
  tab.click("Let go")
  point(tab, 309.0, 165.0)
  tab.pointer_down()
  point(tab, 200.0, 150.0)
  wait(1s)
  expect tab.bounding_box(gumdrop("E")).x < at_home - 20.0
  point(tab, 574.0, 328.0)
  wait(1s)
  expect tab.bounding_box(gumdrop("E")).x > at_home + 20.0
  tab.pointer_up()
  expect tab.count(css(".brace")) == 1
}

test "a house slips as it's opened, unless someone has asked for less motion" {
  tab = open_tab("/")
  is_reduced = each(false, true)
  tab.set_reduced_motion(is_reduced)
  tab.click("Baker's Cottage")
  wait(1s)
  expect (line_of(tab, "GH") == "264.0,180.0 552.0,181.0") == is_reduced
}

test "the help opens and closes, and keeps the game's keys while it's open" {
  tab = open_tab("/")
  tab.click("How to play")
  tab.press("g")
  tab.click("Back to the house")
  expect tab.count(css("dialog")) == 0 and tab.is_visible("Let go")
}

test "on a phone, the board and its main button fit on the screen together" {
  set_time_limit(240s)
  tab = open_tab("/")
  tab.resize(360, 640)
  tab.click("Nutcracker Hall")
  wait(1s)
  button = tab.bounding_box("Let go")
  expect tab.bounding_box(css("#board")).y > -1.0 and button.y + button.height <= 640.0
  expect not tab.overflows_horizontally(css("html"))
}

test "the window in a brace's way is marked before the brace is piped" {
  tab = open_tab("/")
  click_at(tab, 229.0, 556.0)
  point(tab, 577.0, 563.0)
  expect tab.count(css(".nozzle.refused")) == 1
  expect tab.count(css(".window.in-way")) == 1 and tab.count(css(".window.in-way .door")) == 1
}

test "two taps of a finger pipe just one brace, and a tap on it nibbles it" {
  tab = open_tab("/")
  tab.tap("Gumdrop A")
  tab.tap("Gumdrop D")
  expect figures(tab) == "1 free motion | 39 cm of icing left" and tab.count(css(".nozzle")) == 0
  tab.tap("Nibble brace AD")
  expect figures(tab) == "2 free motions | 80 cm of icing left"
}

test "the largest house sags, and a smaller one can be opened in the middle of that" {
  set_time_limit(240s)
  tab = open_tab("/")
  tab.click("Nutcracker Hall")
  pipe(tab, "DH GK GL JO LQ OR PT")
  tab.click("Let go")
  wait(2s)
  tab.click("The Sliding Roof")
  wait(4s)
  expect tab.is_visible("Let go") and line_of(tab, "EF") == "309.0,165.0 487.0,173.0"
}

test "random clicks and keys never break the page, or its three rules" {
  set_time_limit(240s)
  tab = open_tab("/")

  // Random steps seldom pipe a brace, so one run starts with some on every house.
  if each(false, true) { ice_the_village(tab) }
  var before = drawn_on(tab), count_before = count_on(tab)
  for _ in 0..60 {
    tab.run_random_steps(1)
    (drawn, count) = (drawn_on(tab), count_on(tab))
    expect_truth_on(tab, drawn)
    if drawn.house == before.house and before.braces.all(brace => drawn.braces.has(brace)) {
      expect count <= count_before
    }

    (before, count_before) = (drawn, count)
  }
}

// Each house gets its recipe, or all but one brace of it, and then whatever else will fit.
fn ice_the_village(tab: BrowserTab) {
  for number, house in houses {
    store_house(tab, house.name, braces: house.recipe[number % 2..] + every_pair(house))
  }

  tab.reload()
  expect count_on(tab) == 0
}

test "windows are drawn where the rules have them" {
  tab = open_tab("/")
  wait(4s)
  expect tab.attribute(css(".window:has(.door)"), "transform")
    == "matrix(1.000 0.000 0.000 1.000 400.000 520.000)"
  expect tab.attribute(css(".window:has(circle.glass)"), "transform")
    == "matrix(1.000 0.000 0.000 1.000 400.000 288.000)"
}

test "the bag's gauge shows the share that's left" {
  tab = open_tab("/")
  pipe(tab, "CF")
  expect tab.count(css(".bag span[style*='61%']")) == 1
}

test "a second finger on another gumdrop pipes nothing" {
  tab = open_tab("/")
  tab.finger_down(css("#board"), 229.0, 556.0)
  tab.finger_down(css("#board"), 574.0, 328.0, finger: 2)
  tab.finger_up(finger: 2)
  tab.finger_up()
  expect figures(tab) == "2 free motions | 80 cm of icing left"
}

// The word "me" is nearer to FS, which is needed, than to its own brace.
test "a click on the words \"eat me\" nibbles the red brace, and not its neighbor" {
  set_time_limit(240s)
  tab = open_tab("/")
  tab.click("Nutcracker Hall")
  pipe(tab, "FS FR FO OR")
  wait(3s)
  click_at(tab, 295.0, 279.0)
  expect bars_with(tab, ".brace", "FS FR FO OR") == "FS FO OR"
}
