// Steps and questions that the page tests share.
import test_tabs { BoundingBox, BrowserTab, css }
import vectors { vec2 }
import ./rules/frame { Bar }
import ./rules/geometry { board_width }
import ./rules/house { bars_named, letter, name_of }
import ./scene/pose { Spot }

// Finds a gumdrop whether or not it's called loose.
pub fn gumdrop(name: Str) -> Text { css("[aria-label^='Gumdrop {name}']") }

// Pipes braces such as "AD CF", with the keyboard.
pub fn pipe(tab: BrowserTab, braces: Str) {
  for letter in braces.replace(" ", "").chars { tab.press_in(gumdrop("{letter}"), "enter") }
}

// Nibbles a brace such as "AD" with the keyboard, whether or not it's called wasted.
pub fn nibble(tab: BrowserTab, brace: Str) {
  tab.press_in(css("g:has(> .brace[data-bar={brace}])"), "enter")
}

// Makes the move that the hint gives, and returns false if that's to let go.
pub fn take_hint(tab: BrowserTab) -> Bool {
  tab.press("h")
  said = advice(tab)
  if said.strip_prefix("Try a brace from ") is some(ends) {
    pipe(tab, ends.replace(" to ", "").replace(".", ""))
  } else if said.strip_prefix("The baker would nibble brace ") is some(brace) {
    nibble(tab, brace.replace(".", ""))
  } else {
    expect said == "That can't be bettered. Let go!"
    return false
  }

  true
}

pub fn follow_hints(tab: BrowserTab) {
  for _ in 0..20 {
    if not take_hint(tab) { return }
  }

  panic("the hints go on too long")
}

// Opens any house by its title, with the keyboard, since quick clicks in one place count once.
pub fn open_house(tab: BrowserTab, title: Str) {
  (size, some(number)) = title.cut_text(" No. ") else return tab.press_in(title, "enter")
  tab.press_in("Fresh from the oven", "enter")
  tab.click(size)
  tab.type(css("#oven-number"), number)
  tab.press("enter")
}

pub fn point(tab: BrowserTab, x: F64, y: F64) { tab.point_at(css("#board"), x, y) }

pub fn click_at(tab: BrowserTab, x: F64, y: F64) {
  point(tab, x, y)
  tab.pointer_down()
  tab.pointer_up()
}

pub fn text_of(tab: BrowserTab, selector: Str) -> Text { tab.texts(css(selector)).join(" | ") }

pub fn advice(tab: BrowserTab) -> Text { text_of(tab, "#advice") }

pub fn figures(tab: BrowserTab) -> Text { text_of(tab, "#motions, #bag") }

// The braces that are drawn, in the order that they were piped.
pub fn braces_on(tab: BrowserTab) -> List<Bar> {
  List.filled_by(tab.count(css(".brace")), at => {
    brace = css("#board > :nth-child({at + 1} of :has(> .brace)) > .brace")
    bars_named(tab.attribute(brace, "data-bar") else panic("a brace has no name"))[0]
  })
}

// Their names, as in "AD CF".
pub fn icing_on(tab: BrowserTab) -> Text { braces_on(tab).map(name_of).join(" ") }

// Where a stick or a brace is drawn, as in "10.0,20.0 30.0,40.0".
pub fn line_of(tab: BrowserTab, bar: Str) -> Text? {
  tab.attribute(css("[data-bar={bar}] > :first-child"), "points")
}

// Those of the named bars that are drawn to match a selector.
pub fn bars_with(tab: BrowserTab, selector: Str, bars: Str) -> Text {
  bars.words().list().filter(bar => tab.count(css("[data-bar={bar}]{selector}")) == 1).join(" ")
}

// Where a gumdrop is drawn.
pub fn spot_on(tab: BrowserTab, joint: Size) -> Spot {
  transform = tab.attribute(css("[aria-label^='Gumdrop {letter(joint)}'] > .gumdrop"), "transform")
    else panic("a gumdrop has no place")
  [x, y] = transform
      .replace("translate(", "")
      .replace(")", "")
      .split(',')
      .list()
      .filter_map(part => part.to_float())
    else panic("a place has two numbers")
  vec2(x, y)
}

// The letters of the gumdrops that are marked loose.
pub fn loose_on(tab: BrowserTab) -> Text { tab.texts(css(".gumdrop:has(.loose)")).join("") }

// Where the browser has drawn these, in the board's own units.
pub fn boxes_of(tab: BrowserTab, selector: Str) -> List<BoundingBox> {
  board = tab.bounding_box(css("#board"))
  scale = F64(board_width) / board.width
  tab.bounding_boxes(css(selector)).map(box => BoundingBox {
    x: (box.x - board.x) * scale,
    y: (box.y - board.y) * scale,
    width: box.width * scale,
    height: box.height * scale,
  })
}
