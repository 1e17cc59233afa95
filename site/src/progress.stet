// What the browser remembers: the open house, and each house's icing and best stars. Houses are
// saved by their titles, so that the village can be rearranged.
import storage
import ./rules/catalog { HouseId }
import ./saves/attempt { Attempt }
import ./saves/game_key
import ./saves/house_keys
import ./saves/latest

live other_tabs = storage.watch(house_keys.prefix, on.outside_change: catch_up())

pub live has_failed = game_key.has_failed or latest.has_failed

pub fn last_opened() -> HouseId { HouseId.titled(game_key.open_house) else :village(0) }

// What an earlier version saved stands in for a house that hasn't been played since.
pub fn attempt_on(id: HouseId) -> Attempt {
  title = id.title()
  latest.attempt_on(title) else game_key.old_attempt_on(title) else Attempt {}
}

pub fn note_opened(id: HouseId) {
  game_key.save_open_house(id.title())
  catch_up()
}

// The change is made to the newest attempt that any tab has saved.
pub fn change(id: HouseId, make_change: fn(edit Attempt)) {
  catch_up()
  var attempt = attempt_on(id)
  make_change(edit attempt)
  if attempt != attempt_on(id) { latest.save(id.title(), attempt) }
}

// Brings this tab and the browser level. A tab that slept has missed the others' saves, and there's
// no word of when a browser has room again, so this is done at every chance. Reading comes first,
// so that a retry never wipes out another tab's save.
pub fn catch_up() {
  latest.read_again()
  latest.retry()
  game_key.retry()
}
