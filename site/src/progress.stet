// What the browser remembers: the open house, and each house's icing and best stars.
import json { Json }
import storage
import ./draft { Icing }
import ./rules/catalog { HouseId }
import ./rules/frame { Bar }
import ./rules/fresh/names { Name, every_name }
import ./rules/houses { houses }
import ./rules/stars { Stars }

// Houses go by name, so that the village can be rearranged.
data Progress { open_house: Text = "", attempts: Map<Text, Attempt> = Map() }
Progress is Json

data Attempt {
  braces: List<(Size, Size)> = [],
  best_stars: Stars = 0,
  cleared: List<(Size, Size)> = [],
  changes: Int = 0,
}

Attempt is Json

fn Attempt.icing(self) -> Icing {
  Icing { braces: bars_of(@braces), cleared: bars_of(@cleared), changes: @changes }
}

fn bars_of(ends: [(Size, Size)]) -> List<Bar> { ends.map(((from, to)) => Bar(from, to)) }

fn ends_of(bars: [Bar]) -> List<(Size, Size)> { bars.map(bar => (bar.from, bar.to)) }

pub const most_stars = 3 * houses.size

live saved = storage.slot("icing-holds-it-up", Progress {})

pub live total_stars = houses.sum(house => best_stars(house.name))

// Those where there's icing or a star, by size and then by number.
pub live fresh_houses: List<Name> = every_name.filter(
  name => best_stars(name.title()) > 0 or not icing_on(name.title()).braces.is_empty()
)

pub live fresh_stars = @fresh_houses.sum(name => best_stars(name.title()))

pub fn last_opened() -> HouseId { HouseId.titled(@saved.value.open_house) else :village(0) }

pub fn best_stars(house: Str) -> Stars { @saved.value.attempts.get(house)?.best_stars else 0 }

pub fn icing_on(house: Str) -> Icing {
  attempt = @saved.value.attempts.get(house) else return Icing {}
  attempt.icing()
}

pub fn note_opened(house: Str) { @saved.change(it => it.open_house = house) }

// Saves nothing, and returns false, if the house's icing is no longer what the caller has seen.
pub fn replace_icing(house: Str, seen: Icing, icing: Icing) -> Bool {
  @saved.change(it => {
    edit attempt = it.attempts.get_or_insert(house, Attempt {})
    if attempt.icing() != seen { return false }
    attempt.braces = ends_of(icing.braces)
    attempt.cleared = ends_of(icing.cleared)
    attempt.changes = icing.changes
    true
  })
}

pub fn note_stars(house: Str, stars: Stars) {
  @saved.change(it => {
    edit attempt = it.attempts.get_or_insert(house, Attempt {})
    attempt.best_stars = max(attempt.best_stars, stars)
  })
}
