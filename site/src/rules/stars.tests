import ./house { House, bars_named }
import ./samples { cottage, cottage_with }

test "a spare brace costs two stars, and a house that moves gets none" {
  expect ["AE DH", "AE DH FH", "AE AB"].map(braces => stars_for(cottage_with(braces))) == [3, 1, 0]
}

test "a longer brace than was needed costs one star" {
  roomy = House { ..cottage(), bag: 200 }
  expect stars_for(Bracing.with_braces(roomy, bars_named("AE AH"))) == 2
}
