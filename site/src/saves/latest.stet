// The latest attempt on each house, even while the browser refuses to store it.
import ./attempt { Attempt }
import ./house_keys

var attempts = house_keys.read_all()

// The houses whose saves were refused, each with what the browser has for it instead.
var refused = Map<Text, Attempt?>()

pub live has_failed = not @refused.is_empty()

pub fn attempt_on(title: Str) -> Attempt? { @attempts.get(title) }

pub fn save(title: Str, attempt: Attempt) {
  if house_keys.write(title, attempt) {
    _ = @refused.swap_remove(title)
  } else if not @refused.has(title) {
    @refused[title] = @attempts.get(title)
  }

  @attempts[title] = attempt
}

// Takes in what other tabs have saved. Their save of a house wins over one that was refused here.
pub fn read_again() {
  var stored = house_keys.read_all()
  @refused.retain((title, instead) => stored.get(title) == instead)
  for title, _ in @refused { stored[title] = @attempts[title] }
  @attempts = stored
}

pub fn retry() {
  @refused.retain((title, _) => not house_keys.write(title, @attempts[title]))
}
