import ./bracing { Bracing }
import ./house { name_of }
import ./survey { survey_of }

test "a plan's panels become sticks, with none along the snow and none twice" {
  expect houses[0].sticks.map(name_of).sorted() == ["AC", "BD", "CD", "CE", "DF", "EF"]
}

test "each recipe can be piped, and holds its house up with nothing wasted" {
  house = houses[each(0..houses.size)]
  var bracing = Bracing(house)
  for brace in house.recipe { bracing.pipe(brace) }
  expect bracing.passes() and bracing.wasted().is_empty()
  expect house.recipe.size == bracing.fewest_braces()
}

test "no recipe can be beaten, and no way of piping a house lines its bars up by coincidence" {
  set_time_limit(120s)
  house = houses[each(0..houses.size)]
  survey = survey_of(house)
  expect survey.least_icing == house.least_icing()
  expect survey.coincidences == []
}

// With the brace, the roof stands on three posts that are parallel, but not all of one length.
test "the survey does notice a coincidence" {
  upright = Plan {
    ..sliding_roof,
    gumdrops: [(100, 560), (300, 560), (500, 560), (100, 400), (300, 300), (500, 400), (300, 100)],
    panels: [wall("ABED"), wall("BCFE"), roof("DEFG")],
    windows: [],
  }

  expect survey_of(upright.bake()).coincidences.has("DF")
}
