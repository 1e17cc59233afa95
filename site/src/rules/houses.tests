import ./bracing { Bracing }
import ./house { name_of }

test "a plan's panels become sticks, with none along the snow and none twice" {
  expect houses[0].sticks.map(name_of).sorted() == ["AC", "BD", "CD", "CE", "DF", "EF"]
}

test "each recipe can be piped, and holds its house up with nothing wasted" {
  house = houses[each(0..houses.size)]
  var bracing = Bracing(house)
  for brace in house.recipe { bracing.pipe(brace) }
  expect bracing.passes() and bracing.wasted().is_empty()
  expect house.recipe.size == bracing.fewest_braces()
}
