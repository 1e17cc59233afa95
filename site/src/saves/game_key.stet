// The one key that earlier versions saved the whole game under. It still says which house is open.
import json { Json }
import storage
import ./attempt { Attempt }

// This version reads `attempts`, and never changes them.
data Progress { open_house: Text = "", attempts: Map<Text, Attempt> = Map() }
Progress is Json

live slot = storage.slot("icing-holds-it-up", Progress {}, shows_notice: false)

pub live open_house = @slot.value.open_house
pub live has_failed = @slot.has_failed

pub fn old_attempt_on(title: Str) -> Attempt? { @slot.value.attempts.get(title) }

pub fn save_open_house(title: Str) { @slot.change(it => it.open_house = title) }

// A slot keeps a value that the browser has refused, but only offers it again at its next change.
// So this makes a change that changes nothing.
pub fn retry() {
  if @slot.has_failed {
    @slot.change(_ => {})
  }
}
