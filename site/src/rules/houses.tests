import ./house { name_of }
import ./referee { every_pair }
import ./samples { braced }
import ./survey { survey_of }

test "a plan's panels become sticks, with none along the snow and none twice" {
  expect houses[0].sticks.map(name_of).sorted() == ["AC", "BD", "CD", "CE", "DF", "EF"]
}

test "each recipe can be piped, and holds its house up with nothing wasted" {
  house = houses[each(0..houses.size)]
  bracing = braced(house, house.recipe)
  expect bracing.passes() and bracing.wasted().is_empty()
  expect house.recipe.size == bracing.fewest_braces()
}

test "no recipe can be beaten, and no way of piping a house lines its bars up by coincidence" {
  set_time_limit(120s)
  house = houses[each(0..houses.size)]
  survey = survey_of(house)
  expect survey.least_icing == house.least_icing()
  expect survey.coincidences == []
}

// No recipe can be beaten, so with this, a house with a wasted brace can't meet the third goal. The
// advice for two stars relies on that.
test "no brace is free" {
  house = houses[each(0..houses.size)]
  expect every_pair(house).all(pair => pair.from == pair.to or house.cost(pair) > 0)
}

// The browser remembers a house's icing and stars by its name.
test "no two houses have one name" {
  expect Set.of(houses.map(house => house.name)).size == houses.size
}

// With the brace, the roof stands on three posts that are parallel, but not all of one length.
test "the survey does notice a coincidence" {
  upright = Plan {
    ..sliding_roof,
    gumdrops: [(100, 560), (300, 560), (500, 560), (100, 400), (300, 300), (500, 400), (300, 100)],
    panels: [wall("ABED"), wall("BCFE"), roof("DEFG")],
    windows: [],
  }

  expect survey_of(upright.build()).coincidences.has("DF")
}
