// Piping a brace across icing, on the page.
import test_tabs { BrowserTab, css, open_tab }
import ./playing {
  advice, bars_with, click_at, figures, icing_on, open_house, pipe, point, text_of,
}
import ./rules/frame { Bar }
import ./rules/house { letter, name_of }
import ./rules/samples { sample_houses }
import ./watching { drawn_on }

with test_tabs

fn stars_on(tab: BrowserTab) -> Int {
  tab.press("g")
  tab.count(css(".goals .earned"))
}

test "a drag, two taps or the keys swap a brace, as one step that's saved" {
  set_time_limit(120s)
  tab = open_tab("/")
  pipe(tab, "CF")
  expect figures(tab) == "1 free motion | 49 cm of icing left"
  match each("drag", "taps", "keys") {
    "drag" => {
      point(tab, 574.0, 328.0)
      tab.pointer_down()
      point(tab, 309.0, 165.0)
      tab.pointer_up()
    }
    "taps" => for gumdrop in "DE".chars { tab.tap("Gumdrop {gumdrop}") }
    else => pipe(tab, "DE")
  }

  expect icing_on(tab) == "DE" and figures(tab) == "1 free motion | 49 cm of icing left"
  expect advice(tab) == "Swapped CF for brace DE."
  tab.click("Undo")
  expect icing_on(tab) == "CF"
  tab.click("Redo")
  expect icing_on(tab) == "DE"
  tab.reload()
  expect icing_on(tab) == "DE"
}

test "pointing at a swap's end marks and names what would go, and calling it off changes nothing" {
  set_time_limit(120s)
  tab = open_tab("/")
  pipe(tab, "AD CF")
  click_at(tab, 577.0, 563.0)
  expect text_of(tab, ".gumdrop:has(.reachable)") == "C" and tab.count(css(".would-go")) == 0
  point(tab, 227.0, 342.0)
  expect bars_with(tab, ".would-go", "AD CF") == "AD" and tab.count(css(".in-way, .refused")) == 0
  expect advice(tab) == "Brace BC takes 41 cm of icing, in place of AD."
  if each(false, true) { tab.press("escape") } else { click_at(tab, 60.0, 60.0) }
  expect icing_on(tab) == "AD CF" and tab.count(css(".would-go, .nozzle")) == 0
  tab.click("Undo")
  expect icing_on(tab) == "AD"
}

test "Tab to a swap's end shows what would go, until the focus moves on or Enter takes it" {
  tab = open_tab("/")
  pipe(tab, "AD CF B")
  tab.press("tab")
  expect tab.is_focused("Gumdrop C") and bars_with(tab, ".would-go", "AD CF") == "AD"
  expect advice(tab) == "Brace BC takes 41 cm of icing, in place of AD."
  tab.press("tab")
  expect advice(tab) == "Finish the brace on any gumdrop with a dashed ring."
  expect icing_on(tab) == "AD CF" and tab.count(css(".would-go")) == 0
  for key in ["shift+tab", "enter"] { tab.press(key) }
  expect icing_on(tab) == "CF BC" and tab.count(css(".would-go, .nozzle")) == 0
}

test "pointing at a swap that would be refused marks no icing to go" {
  set_time_limit(120s)
  tab = open_tab("/")
  tab.click("Reindeer Barn")
  pipe(tab, "AG BF BG CG E")
  point(tab, 537.0, 199.0)
  expect advice(tab) == "That swap would leave more free motions. Nibble AG, BG and CG first."
  expect bars_with(tab, ".in-way", "AG BF BG CG") == "AG BG CG"
  expect tab.count(css(".would-go")) == 0 and tab.count(css(".nozzle.refused")) == 1
}

test "a swap leaves a brace that only shares a gumdrop with it, and can earn three stars" {
  tab = open_tab("/")
  pipe(tab, "AD CF")
  expect figures(tab) == "0 free motions | 8 cm of icing left"
  pipe(tab, "BC")
  expect icing_on(tab) == "CF BC" and figures(tab) == "0 free motions | 8 cm of icing left"
  expect stars_on(tab) == 3
}

test "swapping one of two red braces can make both of use" {
  tab = open_tab("/")
  tab.click("Baker's Cottage")
  pipe(tab, "EG FG")
  expect bars_with(tab, ".wasted", "EG FG") == "EG FG"
  expect figures(tab) == "1 free motion | 8 cm of icing left"
  pipe(tab, "CH")
  expect icing_on(tab) == "EG CH" and tab.count(css(".wasted")) == 0
  expect figures(tab) == "0 free motions | 13 cm of icing left" and stars_on(tab) == 2
}

test "one brace takes the place of two, and one Undo brings back both" {
  tab = open_tab("/")
  tab.click("Candle Chapel")
  pipe(tab, "EL FL")
  expect bars_with(tab, ".wasted", "EL FL") == "EL FL"
  expect figures(tab) == "2 free motions | 22 cm of icing left"
  pipe(tab, "GK")
  expect icing_on(tab) == "GK" and figures(tab) == "2 free motions | 65 cm of icing left"
  expect advice(tab) == "Swapped EL and FL for brace GK."
  tab.click("Undo")
  expect icing_on(tab) == "EL FL" and figures(tab) == "2 free motions | 22 cm of icing left"
}

test "a swap is refused if the bag can't pay, even with the icing that would come back" {
  set_time_limit(120s)
  tab = open_tab("/")
  open_house(tab, "Manor No. 8")
  pipe(tab, "IJ EF HK HM DK JL")
  expect advice(tab)
    == "That takes 30 cm, and the bag has 12 cm left, with only 17 cm back from HM."
  expect icing_on(tab) == "IJ EF HK HM DK"
    and figures(tab) == "0 free motions | 12 cm of icing left"
  pipe(tab, "CJ")
  expect icing_on(tab) == "IJ HK HM DK CJ"
    and figures(tab) == "0 free motions | 10 cm of icing left"
  tab.press_in("Nibble brace DK", "enter")
  pipe(tab, "JM")
  expect stars_on(tab) == 3 and text_of(tab, "#bag") == "14 cm of icing left"
}

test "a window is in a swap's way, and the refusal is no step" {
  tab = open_tab("/")
  pipe(tab, each("CF AE", "CF BE"))
  expect advice(tab) == "Icing can't cover a window."
  expect icing_on(tab) == "CF" and figures(tab) == "1 free motion | 49 cm of icing left"
  tab.click("Undo")
  expect icing_on(tab) == "" and tab.is_disabled("Undo")
}

test "a swap that would raise the count has no ring, is refused, and says what to nibble" {
  tab = open_tab("/")
  tab.click("Reindeer Barn")
  pipe(tab, "AG BF BG CG E")
  expect not text_of(tab, ".gumdrop:has(.reachable)").contains("F")
  pipe(tab, "F")
  expect advice(tab) == "That swap would leave more free motions. Nibble AG, BG and CG first."
  expect icing_on(tab) == "AG BF BG CG" and text_of(tab, "#motions") == "0 free motions"
  for brace in "AG BG CG".words() { tab.press_in("Nibble brace {brace}", "enter") }
  pipe(tab, "EF")
  expect icing_on(tab) == "BF EF"
}

test "in each house, the rings and the line say just where the referee lets a brace or a swap end" {
  set_time_limit(240s)
  house = sample_houses[each(0..sample_houses.size)]
  tab = open_tab("/")
  open_house(tab, house.name)
  pipe(tab, house.recipe.map(name_of).join(" "))
  referee = drawn_on(tab)
  joints = List.filled_by(house.joints.size, joint => Size(joint))
  for start in joints {
    pipe(tab, letter(start))
    ends = joints.filter(end => referee.after_piping(Bar(start, end)) is not none)
    expect tab.texts(css(".gumdrop:has(.reachable)")) == ends.map(letter)
    expect advice(tab)
      == if ends.is_empty() {
        "No brace can start at {letter(start)} just now. Tap it again to stop."
      } else {
        "Finish the brace on any gumdrop with a dashed ring."
      }

    tab.press("escape")
  }
}

test "where no gumdrop has a ring, the line says that no brace can start" {
  tab = open_tab("/")
  pipe(tab, "DE E")
  expect advice(tab) == "No brace can start at E just now. Tap it again to stop."
  pipe(tab, "E")
  expect tab.count(css(".nozzle")) == 0
  pipe(tab, "EA")
  expect advice(tab) == "Icing can't cover a window."
  pipe(tab, "B")
  expect text_of(tab, ".gumdrop:has(.reachable)") == "C"
  expect advice(tab) == "Finish the brace on any gumdrop with a dashed ring."
  open_house(tab, "Reindeer Barn")
  pipe(tab, "AG BF BG CG C")
  expect advice(tab) == "No brace can start at C just now. Tap it again to stop."
}

test "a swap in a house that stands takes hold of it again, and keeps its stars" {
  tab = open_tab("/")
  pipe(tab, "AD CF")
  expect stars_on(tab) == 3 and tab.count(css(".window.lit")) == 4
  pipe(tab, "B")
  expect tab.is_visible("Let go") and text_of(tab, ".gumdrop:has(.reachable)") == "C"
  pipe(tab, "C")
  expect advice(tab) == "Swapped AD for brace BC."
  expect tab.count(css(".window.lit")) == 0 and text_of(tab, "#total") == "3 of 36 stars"
}
