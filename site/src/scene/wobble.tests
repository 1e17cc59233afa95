import ../rules/bracing { Bracing }
import ../rules/house { House, bars_named }
import ../rules/houses { houses }
import ../rules/referee { Referee, every_pair }
import ../rules/samples { braced, random_bracings, sample_houses }

fn Wobble.furthest_sag(self) -> F64 {
  var furthest = 0.0
  for joint, spot in @pose.spots {
    furthest = max(furthest, (spot - @pose.homes[joint]).length())
  }

  furthest
}

// Runs for three seconds, and returns the furthest that any gumdrop got from home.
fn Wobble.watch(edit self, support: Support, tug: Tug? = none) -> F64 {
  var furthest = 0.0
  for _ in 0..30 {
    @advance(0.1, support, tug: tug)
    furthest = max(furthest, @furthest_sag())
    for (bar, length) in @bars {
      expect ((@pose.spots[bar.to] - @pose.spots[bar.from]).length() - length).abs() < 0.5
    }
  }

  furthest
}

test "a house that lacks any one brace sags plainly, and no bar stretches by half a millimeter" {
  set_time_limit(120s)
  house = sample_houses[each(0..sample_houses.size)]
  bare = Bracing(house).bare
  for missing in house.recipe {
    var wobble = Wobble(bare.with_bars(house.recipe.filter(brace => brace != missing)))
    furthest = wobble.watch(:let_go)
    expect furthest > 20.0
  }
}

// Lets go for three seconds. Just the gumdrops that can move do, no bar stretches by half a
// millimeter, and no other distance that the bars fix changes by two. Returns the furthest sag.
fn checked_sag(bracing: Bracing) -> F64 {
  freedom = bracing.freedom
  fixed = every_pair(bracing.house).filter(pair => freedom.holds(pair))
  var wobble = Wobble(freedom), furthest = 0.0
  for _ in 0..30 {
    wobble.advance(0.1, :let_go)
    furthest = max(furthest, wobble.furthest_sag())
    expect freedom.bars.all(bar => wobble.change_in(bar) < 0.5)
    expect fixed.all(pair => wobble.change_in(pair) < 2.0)
  }

  moving = Referee { house: copy bracing.house, braces: copy bracing.braces }.moving_joints()
  for joint, spot in wobble.pose.spots {
    expect ((spot - wobble.pose.homes[joint]).length() > 0.0) == moving.has(joint)
  }

  furthest
}

fn Wobble.change_in(self, pair: Bar) -> F64 {
  (spots, homes) = (@pose.spots[..], @pose.homes[..])
  (
    (spots[pair.to] - spots[pair.from]).length() - (homes[pair.to] - homes[pair.from]).length()
  ).abs()
}

fn piped(name: Str, braces: Str) -> Bracing {
  house = houses.first_where(house => house.name == name) else panic("no such house")
  braced(house, bars_named(braces))
}

test "however a motion is left free, the house sags, and only in ways that are free" {
  set_time_limit(120s)
  for bracing in random_bracings(sample_houses[each(0..sample_houses.size)], 60) {
    if not bracing.passes() { expect checked_sag(bracing) > 4.0 }
  }
}

// These were tinted as one piece, and yet bent by as much as 10 cm.
test "a group that's only just rigid keeps its shape as the house sags" {
  expect checked_sag(piped("Marzipan Keep", "JR LR OR QS ST")) > 20.0
  expect checked_sag(piped("The Tall Fir", "DH DM EI FM GK HL")) > 20.0
  expect checked_sag(piped("Cocoa Express", "DI DK IL")) > 20.0
}

test "even the least sags that a long search found can be seen" {
  expect checked_sag(piped("The Tall Fir", "BC AE AI EI FJ CM")) > 4.0
  expect checked_sag(piped("Marzipan Keep", "DG FM GP NQ OR")) > 4.0
}

test "a house that passes doesn't stir, even when it's tugged" {
  house = sample_houses[each(0..sample_houses.size)]
  var wobble = Wobble(Bracing(house).bare.with_bars(house.recipe))
  wobble.nudge()
  furthest = wobble.watch(:let_go, tug: Tug { joint: 5, toward: vec2(0.0, 0.0) })
  expect furthest == 0.0
}

// The test above only shows that the wobble pins what the rules call still. Here it isn't told.
test "held by nothing but its bars and the snow, a house stands with its recipe, and not with less" {
  house = sample_houses[each(0..sample_houses.size)]
  missing = each(0, 1)
  var wobble = unpinned(house, house.recipe[missing..])
  furthest = wobble.watch(:let_go)
  expect if missing == 0 { furthest < 2.0 } else { furthest > 20.0 }
}

pub fn unpinned(house: House, braces: [Bar]) -> Wobble {
  Wobble {
    ..Wobble(Freedom(house.joints)),
    give: house.joints.map(joint => if joint.is_stuck { 0.0 } else { 1.0 }),
    bars: with_lengths(house.sticks + braces, Pose.at_rest(house.joints)),
    spans: [],
  }
}

test "a bare house that's been hauled about goes home once it's held" {
  house = sample_houses[each(0..sample_houses.size)]
  var wobble = Wobble(Bracing(house).bare)
  _ = wobble.watch(:let_go, tug: Tug {
    joint: house.joints.size - 2,
    toward: vec2(each(0.0, 800.0), 600.0),
  })

  _ = wobble.watch(:held)
  expect wobble.furthest_sag() < 0.5
}

// On a phone, a gumdrop and its mark reach 27 mm to either side, 24 up and 43 down.
fn Wobble.expect_in_view(edit self, seconds: Int) {
  for _ in 0..60 * seconds {
    @advance(1.0 / 60.0, :let_go)
    for spot in @pose.spots { expect 27.0 <= spot.x <= 773.0 and 24.0 <= spot.y <= 597.0 }
    expect @bars.all(((bar, _)) => @change_in(bar) < 0.5)
  }
}

test "however a house is piped, every gumdrop stays in view in every frame of its sag" {
  set_time_limit(240s)
  house = sample_houses[each(0..sample_houses.size)]
  for at, bracing in random_bracings(house, 6) + [Bracing(house)] {
    var wobble = Wobble(bracing.freedom)

    // It may be let go while it's still shaking from its last brace.
    if at % 2 == 0 { wobble.nudge() }
    wobble.expect_in_view(12)
  }
}

test "a house that's been hauled to an edge is in view once the tug ends" {
  set_time_limit(120s)
  house = sample_houses[each(0..sample_houses.size)]
  var wobble = Wobble(Bracing(house).bare)
  toward = each(vec2(-200.0, 300.0), vec2(1000.0, 300.0), vec2(400.0, -200.0), vec2(400.0, 900.0))
  wobble.advance(2.0, :let_go, tug: Tug { joint: house.joints.size - 2, toward })
  wobble.expect_in_view(3)
}
