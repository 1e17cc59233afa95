import ../houses { houses }
import ../referee { Referee }

// The survey has shown that the village's own recipes can't be beaten.
test "it finds a recipe as cheap as each village house's own, and none for a smaller bag" {
  house = houses[each(0..houses.size)]
  least = house.least_icing()
  var referee = Referee { house: copy house }
  for brace in cheapest_recipe(house) else panic("it found no recipe") {
    expect referee.allows(brace)
    referee.braces.push(brace)
  }

  expect referee.free_motions() == 0 and referee.icing_used() == least
  expect cheapest_recipe(House { ..house, bag: least }) is not none
  expect cheapest_recipe(House { ..house, bag: least - 1 }) is none
}
