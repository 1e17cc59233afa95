import ./samples { bar, cottage_with, sample_houses }

test "a hint keeps a brace that's as good as the recipe's, and points out one that isn't" {
  expect hint_for(cottage_with("BD")) == :pipe(bar("DH"))
  expect hint_for(cottage_with("BD EG")) == :let_go
  expect hint_for(cottage_with("AB BD")) == :nibble(bar("AB"))
}

test "hints lead to three stars from any muddle" (number: u8, ends: List<(u8, u8)>) {
  set_time_limit(120s)
  house = sample_houses[number % sample_houses.size]
  size = house.joints.size
  var bracing =
    Bracing.with_braces(house, ends.map(((one, other)) => Bar(one % size, other % size)))
  for _ in 0..bracing.braces.size + house.recipe.size {
    match hint_for(bracing) {
      :pipe(brace) => {
        expect bracing.can_add(brace)
        bracing.pipe(brace)
      }
      :nibble(brace) =>
        bracing.nibble(bracing.braces.find(brace) else panic("there's no such brace"))
      :let_go => break
    }
  }

  expect stars_for(bracing) == 3
}
