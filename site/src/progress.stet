// What the browser remembers: the open house, and each house's icing and best stars.
import json { Json }
import storage
import ./rules/frame { Bar }
import ./rules/houses { houses }
import ./rules/stars { Stars }

// Houses go by name, so that the village can be rearranged.
data Progress { open_house: Text = "", attempts: Map<Text, Attempt> = Map() }
Progress is Json

data Attempt { braces: List<(Size, Size)> = [], best_stars: Stars = 0 }
Attempt is Json

fn Attempt.bars(self) -> List<Bar> { @braces.map(((from, to)) => Bar(from, to)) }

pub const most_stars = 3 * houses.size

live saved = storage.slot("icing-holds-it-up", Progress {})

pub live total_stars = houses.sum(house => best_stars(house.name))

pub fn open_number() -> Size {
  houses.find_where(house => house.name == @saved.value.open_house) else 0
}

pub fn best_stars(house: Str) -> Stars { @saved.value.attempts.get(house)?.best_stars else 0 }

pub fn braces_on(house: Str) -> List<Bar> {
  attempt = @saved.value.attempts.get(house) else return []
  attempt.bars()
}

pub fn note_opened(house: Str) { @saved.change(it => it.open_house = house) }

// Saves nothing, and returns false, if the house's icing is no longer what the caller has seen.
pub fn replace_braces(house: Str, seen: [Bar], braces: [Bar]) -> Bool {
  @saved.change(it => {
    edit attempt = it.attempts.get_or_insert(house, Attempt {})
    if attempt.bars() != seen { return false }
    attempt.braces = braces.map(bar => (bar.from, bar.to))
    true
  })
}

pub fn note_stars(house: Str, stars: Stars) {
  @saved.change(it => {
    edit attempt = it.attempts.get_or_insert(house, Attempt {})
    attempt.best_stars = max(attempt.best_stars, stars)
  })
}
