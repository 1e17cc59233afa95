// Reads and writes the browser's storage for the page tests. The keys and the JSON are spelled out
// here, and not taken from the page, so that a test notices if the page changes them.
import test_tabs { BrowserTab }
import ./rules/frame { Bar }

// It says which house is open, and earlier versions saved the whole game under it.
pub const game_key = "icing-holds-it-up"

pub fn house_key(title: Str) -> Text { "{game_key}/{title}" }

// The tab isn't told, just as one that the browser has frozen isn't told what the others save.
pub fn store_house(tab: BrowserTab, title: Str, braces: [Bar] = [], stars: Int = 0) {
  ends = braces.map(brace => "[{brace.from},{brace.to}]").join(",")
  text = "\{\"braces\":[{ends}],\"best_stars\":{stars}}"
  tab.store(:local, house_key(title), text, is_heard: false)
}

pub fn store_open_house(tab: BrowserTab, title: Str) {
  tab.store(:local, game_key, "\{\"open_house\":\"{title}\"}")
}

pub fn saved_in(tab: BrowserTab) -> Map<Text, Text?> {
  Map.of(tab.stored_keys(:local), key => (key, tab.stored(:local, key)))
}

// All that's saved, but for which house is open.
pub fn attempts_in(tab: BrowserTab) -> List<Text?> {
  game = tab.stored(:local, game_key) else panic("nothing is saved")
  var attempts: List<Text?> = [game.cut_text(`"attempts"`).1]
  for key, text in saved_in(tab) {
    if key.starts_with(house_key("")) { attempts.push(text) }
  }

  attempts
}
