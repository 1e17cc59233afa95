// What the browser remembers: the open house, and each house's icing and best stars.
import json { Json }
import storage
import ./rules/frame { Bar }
import ./rules/houses { houses }
import ./rules/stars { Stars }

// Houses go by name, so that the village can be rearranged.
data Progress { open_house: Text = "", attempts: Map<Text, Attempt> = Map() }
Progress is Json

data Attempt { braces: List<(Size, Size)> = [], best_stars: Stars = 0 }
Attempt is Json

pub const most_stars = 3 * houses.size

live saved = storage.slot("icing-holds-it-up", Progress {})

pub live total_stars = houses.sum(house => best_stars(house.name))

pub fn open_number() -> Size {
  houses.find_where(house => house.name == @saved.value.open_house) else 0
}

pub fn best_stars(house: Str) -> Stars { @saved.value.attempts.get(house)?.best_stars else 0 }

pub fn braces_on(house: Str) -> List<Bar> {
  attempt = @saved.value.attempts.get(house) else return []
  attempt.braces.map(((from, to)) => Bar(from, to))
}

pub fn note_opened(house: Str) { @saved.change(it => it.open_house = house) }

pub fn note_braces(house: Str, braces: [Bar]) {
  @saved.change(it => {
    it.attempts.get_or_insert(house, Attempt {}).braces = braces.map(bar => (bar.from, bar.to))
  })
}

pub fn note_stars(house: Str, stars: Stars) {
  @saved.change(it => {
    edit attempt = it.attempts.get_or_insert(house, Attempt {})
    attempt.best_stars = max(attempt.best_stars, stars)
  })
}
