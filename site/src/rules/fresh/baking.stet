// Turns a fresh house's name into the house.
import ../house { House }
import ./names { Kind, Name }
import ./recipes { cheapest_recipe, is_enough }
import ./seeds { seed_of }
import ./sketches { sketch }

// The recipe is found with this much icing, and the bag is then cut down to suit it.
const ample_bag = 300

table story_of(kind: Kind) -> Str {
  :cottage => "Still warm from the oven, and not yet set."
  :manor   => "The shortest brace isn't always a bargain in this house."
  :palace  => "Grand, wobbly, and wise to the shortest brace. Think ahead."
}

// This reads nothing but the name, so everyone gets the same house.
pub fn bake(name: Name) -> House {
  claim result.name == name.title()
  claim is_enough(result.recipe, result)
  claim 10 <= result.bag - result.least_icing() <= 30

  bake_from(seed_of(name), name) else panic("a chosen seed makes no house")
}

// It's none if the seed's building can't be put up, or can't be made to stand.
pub fn bake_from(seed: Int, name: Name) -> House? {
  claim if result is some(house) { house.name == name.title() }
  claim if result is some(house) { is_enough(house.recipe, house) }
  claim if result is some(house) { 10 <= house.bag - house.least_icing() <= 30 }

  building = try sketch(name.kind, seed)
  var house = building.to_house(name.title(), story_of(name.kind), ample_bag)
  house.recipe = try cheapest_recipe(house)
  house.bag = house.least_icing() + 10 + seed.floor_mod(21)
  house
}
