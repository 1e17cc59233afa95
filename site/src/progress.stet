// What the browser remembers: the open house, and each house's icing and best stars.
import json { Json }
import storage
import ./rules/catalog { HouseId }
import ./saves/attempt { Attempt }

// Houses go by name, so that the village can be rearranged. `attempts` is where earlier versions
// saved them all. It's never changed, and stands in for a house that has no key of its own yet.
data Progress { open_house: Text = "", attempts: Map<Text, Attempt> = Map() }
Progress is Json

live saved = storage.slot("icing-holds-it-up", Progress {}, shows_notice: false)

// A browser keeps just one of two saves that come at once under one key, so each house has its own.
const house_prefix = "icing-holds-it-up/"

var stored = read_houses()
var unsaved = Map<Text, Attempt>()

live other_tabs = storage.watch(house_prefix, on.outside_change: catch_up())

pub live has_failed = @saved.has_failed or not @unsaved.is_empty()

pub fn last_opened() -> HouseId { HouseId.titled(@saved.value.open_house) else :village(0) }

pub fn attempt_on(id: HouseId) -> Attempt {
  house = id.title()
  @unsaved.get(house) else @stored.get(house) else @saved.value.attempts.get(house) else Attempt {}
}

pub fn note_opened(id: HouseId) {
  @saved.change(it => it.open_house = id.title())
  catch_up()
}

// The change is made to the newest attempt that any tab has saved.
pub fn change(id: HouseId, make_change: fn(edit Attempt)) {
  catch_up()
  var attempt = attempt_on(id)
  make_change(edit attempt)
  if attempt != attempt_on(id) { save(id.title(), attempt) }
}

// Takes in what other tabs have saved, and tries again to save what the browser has refused.
pub fn catch_up() {
  before = replace(edit @stored, read_houses())
  for house, attempt in replace(edit @unsaved, Map()) {
    if @stored.get(house) == before.get(house) { save(house, attempt) }
  }

  if @saved.has_failed {
    @saved.change(_ => {})
  }
}

fn save(house: Str, attempt: Attempt) {
  if Storage.set(:local, "{house_prefix}{house}", json.encode(attempt)) {
    @stored[house] = attempt
  } else {
    @unsaved[house] = attempt
  }
}

fn read_houses() -> Map<Text, Attempt> {
  var attempts = Map<Text, Attempt>()
  for key in Storage.keys(:local) {
    house = key.strip_prefix(house_prefix) else continue
    text = Storage.get(:local, key) else continue
    attempts[house] = json.try_decode<Attempt>(text) else continue
  }

  attempts
}
