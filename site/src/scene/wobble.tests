import ../rules/bracing { Bracing }
import ../rules/houses { houses }

fn Wobble.furthest_sag(self) -> F64 {
  var furthest = 0.0
  for joint, spot in @pose.spots {
    furthest = max(furthest, (spot - @pose.homes[joint]).length())
  }

  furthest
}

// Runs for three seconds, and returns the furthest that any gumdrop got from home.
fn Wobble.watch(edit self, support: Support, tug: Tug? = none) -> F64 {
  var furthest = 0.0
  for _ in 0..30 {
    @advance(0.1, support, tug: tug)
    furthest = max(furthest, @furthest_sag())
    for (bar, length) in @bars {
      expect ((@pose.spots[bar.to] - @pose.spots[bar.from]).length() - length).abs() < 0.5
    }
  }

  furthest
}

test "a house that lacks any one brace sags plainly, and no bar stretches by half a millimeter" {
  set_time_limit(120s)
  house = houses[each(0..houses.size)]
  bare = Bracing(house).bare
  for missing in house.recipe {
    var wobble = Wobble(bare.with_bars(house.recipe.filter(brace => brace != missing)))
    furthest = wobble.watch(:let_go)
    expect furthest > 20.0
  }
}

test "a house that passes doesn't stir, even when it's tugged" {
  house = houses[each(0..houses.size)]
  var wobble = Wobble(Bracing(house).bare.with_bars(house.recipe))
  wobble.nudge()
  furthest = wobble.watch(:let_go, tug: Tug { joint: 5, toward: vec2(0.0, 0.0) })
  expect furthest == 0.0
}

test "a bare house that's been hauled about goes home once it's held" {
  house = houses[each(0..houses.size)]
  var wobble = Wobble(Bracing(house).bare)
  _ = wobble.watch(:let_go, tug: Tug {
    joint: house.joints.size - 2,
    toward: vec2(each(0.0, 800.0), 600.0),
  })

  _ = wobble.watch(:held)
  expect wobble.furthest_sag() < 0.5
}
