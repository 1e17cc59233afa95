// A browser keeps just one of two saves that come at once under one key, so each house has its own.
import json
import ./attempt { Attempt }

// The house's title follows this.
pub const prefix = "icing-holds-it-up/"

// Returns false if the browser refuses.
pub fn write(title: Str, attempt: Attempt) -> Bool {
  Storage.set(:local, "{prefix}{title}", json.encode(attempt))
}

// By title. A key whose text can't be read is left out.
pub fn read_all() -> Map<Text, Attempt> {
  var attempts = Map<Text, Attempt>()
  for key in Storage.keys(:local) {
    title = key.strip_prefix(prefix) else continue
    text = Storage.get(:local, key) else continue
    attempts[title] = json.try_decode<Attempt>(text) else continue
  }

  attempts
}
