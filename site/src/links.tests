import test_tabs { BrowserTab, css, open_blank_tab, open_tab, wait }
import ./playing { advice, figures, follow_hints, open_house, pipe, take_hint, text_of }
import ./storing { attempts_in, game_key }
import ./watching { drawn_on }

with test_tabs

// Where the gumdrops, sticks and windows are drawn, with the bag and the goals.
fn picture_on(tab: BrowserTab) -> List<Text?> {
  tab.set_frame_rate(4)
  wait(5s)
  var parts: List<Text?> = [some(text_of(tab, "h2, #motions, #bag, .goals span"))]
  for (row, part, attribute) in [
    ("g:has(> .gumdrop)", " > .gumdrop", "transform"),
    (".stick", " > .crust", "points"),
    (".window", "", "transform"),
  ] {
    for at in 1..=tab.count(css(row)) {
      parts.push(tab.attribute(css(":nth-child({at} of {row}){part}"), attribute))
    }
  }

  parts
}

test "a link opens the same house for a friend, bare, and with my icing for me" {
  set_time_limit(120s)
  tab = open_tab("/")
  expect not tab.is_visible("Copy link")
  open_house(tab, "Manor No. 8")
  bare = picture_on(tab)
  expect take_hint(tab)
  mine = drawn_on(tab)
  tab.click("Copy link")
  link = tab.copied() else panic("nothing was copied")
  expect link.starts_with("http") and link.ends_with("/?house=manor-8")
  expect text_of(tab, ".link-row p") == "Copied. Send it to a friend!"

  wait(49h)
  friend = open_tab("/", browser: "friend")
  open_house(friend, "Palace No. 2")
  follow_hints(friend)
  friend.press("g")
  friend.visit("/?house=manor-8")
  expect picture_on(friend) == bare and friend.count(css(".brace")) == 0

  tab.visit("/?house=manor-8")
  expect drawn_on(tab) == mine
  tab.click("Sugar Mill")
  expect tab.address() == "/"
  tab.reload()
  expect text_of(tab, "h2") == "Sugar Mill"
}

test "a link's house stays through a reload until I move on, by whichever way" {
  set_time_limit(120s)
  tab = open_tab("/?house=cottage-366")
  expect text_of(open_tab("/"), "h2") == "Cottage No. 366"
  open_tab("/").click("Sugar Mill")
  tab.reload()
  expect text_of(tab, "h2") == "Cottage No. 366"
  if each(false, true) {
    open_house(tab, "Cottage No. 1")
  } else {
    follow_hints(tab)
    tab.press("g")
    tab.press_in("Next house", "enter")
  }

  tab.reload()
  expect text_of(tab, "h2") == "Cottage No. 1"
}

test "a link is copied for the house that's open, with nothing else from the address" {
  tab = open_tab("/?from=ann&house=manor-8#top")
  tab.click("Copy link")
  expect (tab.copied() else "").ends_with("/?house=manor-8")
  open_house(tab, "Palace No. 9")
  expect text_of(tab, ".link-row p") == ""
  tab.click("Copy link")
  expect (tab.copied() else "").ends_with("/?house=palace-9")
}

test "a link that names no house says so, and leaves an old game as it was" {
  set_time_limit(120s)
  tab = open_blank_tab()
  game = `{"open_house":"Nutcracker Hall","attempts":{"Nutcracker Hall":{"braces":[[3,7],[6,10]],"best_stars":0,"cleared":[],"changes":2}}}`
  tab.store(:local, game_key, game)
  for slug in ["manor-0", "manor-367", "igloo-8", "manor", "", "%FF", "Sugar%20Mill"] {
    tab.visit("/?house={slug}")
    expect advice(tab) == "That link names no house, so here's Nutcracker Hall."
    expect figures(tab) == "6 free motions | 128 cm of icing left"
    expect tab.stored(:local, game_key) == game and attempts_in(tab).size == 1
  }

  pipe(tab, "GL JO LQ OR PT RT")
  tab.press("g")
  expect advice(tab) == "It stands, on the least icing possible. Three stars!"
  expect figures(tab) == "0 free motions | 32 cm of icing left"
  tab.click("Next house")
  expect text_of(tab, "h2") == "Cottage No. 1"
  tab.reload()
  expect advice(tab) == "Drag from one gumdrop to another to pipe a brace."
}

// One house would earn stars if it were let go, one has been, and one has a Start over to undo.
test "opening a house, by the oven or by a link, changes no house's icing or stars" {
  set_time_limit(120s)
  tab = open_tab("/")
  titles = ["Cottage No. 1", "Cottage No. 2", "Cottage No. 3"]
  for at, keys in ["", "s", "g"] {
    open_house(tab, titles[at])
    follow_hints(tab)
    for key in keys.words() { tab.press(key) }
  }

  before = attempts_in(tab)
  expect before.size == 1 + titles.size
  for number in 1..=4 {
    open_house(tab, "Cottage No. {number}")
    expect attempts_in(tab) == before
    open_tab("/?house=cottage-{number}").close()
    expect attempts_in(tab) == before
  }
}

type LockedCopier {}

LockedCopier is Copier {
  fn put(self, _text: Str) -> Copier.put { :refused }
}

test "if the browser won't copy the link, it's shown" with Copier = LockedCopier {} {
  set_time_limit(120s)
  tab = open_tab("/?house=manor-8")
  tab.resize(each(1280, 390), 800)
  expect not tab.is_visible("Link to this house")
  tab.click("Copy link")
  expect text_of(tab, ".link-row p") == "The browser won't copy it, so here it is."
  expect tab.value("Link to this house").ends_with("/?house=manor-8")
  box = tab.bounding_box("Link to this house")
  expect box.y + box.height <= 800.0
}
