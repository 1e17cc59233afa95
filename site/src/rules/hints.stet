// Suggests the next move toward three stars.
import ./bracing { Bracing }
import ./frame { Bar }
import ./stars { stars_for }

pub type Hint = pipe(Bar) | nibble(Bar) | let_go

// A brace that isn't in the recipe is left alone, if the recipe can finish the job just as cheaply.
pub fn hint_for(bracing: Bracing) -> Hint {
  if way_to_finish(bracing) is some(braces) {
    return if braces.first() is some(brace) { :pipe(brace) } else { :let_go }
  }

  strays = bracing.braces.filter(brace => not bracing.house.recipe.has(brace))
  :nibble(
    strays.first_where(stray => is_only_mistake(stray, copy bracing)) else strays[strays.size - 1]
  )
}

fn is_only_mistake(stray: Bar, take bracing: Bracing) -> Bool {
  bracing.nibble(bracing.braces.find(stray) else panic("a stray is one of the braces"))
  way_to_finish(bracing) is not none
}

// The recipe's braces that would earn three stars from here, if there are any such.
fn way_to_finish(take bracing: Bracing) -> List<Bar>? {
  piped_already = bracing.braces.size
  for brace in bracing.house.recipe.sorted_by(brace => bracing.house.cost(brace)) {
    if not bracing.freedom.holds(brace) and bracing.can_add(brace) { bracing.add(brace) }
  }

  if stars_for(bracing) == 3 { bracing.braces[piped_already..] } else { none }
}
