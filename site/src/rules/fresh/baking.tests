// There are only 1,098 fresh houses, so these tests try every one.
import codec
import sha256
import ../bracing { Bracing }
import ../hints { hint_for }
import ../house { name_of }
import ../referee { Referee }
import ../stars { stars_for }
import ./choosing { arrangement, choose_seeds, look_different }
import ./inspector { fault_in }
import ./names { every_name }
import ./taster { flaw_in, greedy_endings }

// One run for each name would mostly be spent starting up, and one for all would be too long.
fn batch_of(kind: Kind, batch: Int) -> List<Name> {
  every_name.filter(name => name.kind == kind and name.number % batches == batch)
}

const batches = 18

fn houses_of(kind: Kind) -> List<House> { every_name.filter(name => name.kind == kind).map(bake) }

test "every fresh house is a sound building of its size" {
  set_time_limit(120s)
  kind = each(Kind.all)
  for house in houses_of(kind) {
    expect (house.name, fault_in(kind, house)) == (house.name, none)
  }
}

test "no fresh house stands on less icing, lines up by coincidence, or has another flaw" {
  set_time_limit(240s)
  for name in batch_of(each(Kind.all), each(0..batches)) {
    expect (name, flaw_in(name.kind, bake(name))) == (name, none)
  }
}

test "hints take every fresh house to three stars, from bare and from the cheapest braces" {
  set_time_limit(240s)
  for name in batch_of(each(Kind.all), each(0..batches)) {
    house = bake(name)
    bare = Referee { house }
    for start in [bare, greedy_endings(bare)[0]] {
      end = after_hints(start)
      expect end.goals() == [true, true, true] and end.excess_icing() == 0
      expect 10 <= house.bag - end.icing_used() <= 30
      expect stars_for(Bracing.with_braces(house, end.braces)) == 3
    }
  }
}

fn after_hints(take referee: Referee) -> Referee {
  for _ in 0..=2 * referee.house.recipe.size {
    match hint_for(Bracing.with_braces(referee.house, referee.braces)) {
      :pipe(brace) => {
        expect referee.allows(brace)
        referee = referee.with_brace(brace)
      }
      :nibble(brace) => referee = referee.without(brace)
      :let_go => return referee
    }
  }

  panic("the hints go on too long")
}

test "no two fresh houses have their gumdrops in the same places" {
  set_time_limit(120s)
  shapes = every_name.map(name => bake(name).joints.map(joint => (joint.at.x, joint.at.y)).sorted())
  expect Set.of(shapes).size == 1098
}

test "each size has twenty arrangements or more, and neighboring numbers look plainly different" {
  set_time_limit(120s)
  houses = houses_of(each(Kind.all))
  expect Set.of(houses.map(arrangement)).size >= 20
  for at, house in houses { expect look_different(house, houses[(at + 1) % houses.size]) }
}

// If this fails, people's links and saved icing would meet other houses. Undo the change.
test "every name still gives the house that it first gave" {
  set_time_limit(120s)
  (kind, fingerprint) = each(
    (Kind.cottage, "ab1442a4c39d379d"),
    (Kind.manor, "af92212568a60c4d"),
    (Kind.palace, "92b90127bdec3ffd"),
  )
  plans = houses_of(kind).map(written_out).join("\n")
  expect codec.hex(sha256.sha256(plans.bytes))[..16] == fingerprint
}

fn written_out(house: House) -> Text {
  joints = house.joints.map(joint => "{joint.at.x},{joint.at.y},{joint.is_stuck}")
  windows = house.windows.map(
    it => "{it.shape.name},{it.center.x},{it.center.y},{it.half_width},{it.half_height}"
  )
  goals = "{house.bag} {house.least_icing()}"
  "{house.name} {(joints + house.sticks.map(name_of) + windows).join(" ")} {goals}"
}

test "the first seeds are the ones that the search chooses" {
  set_time_limit(120s)
  kind = each(Kind.all)
  expect choose_seeds(kind, 2) == [1, 2].map(number => seed_of(Name { kind, number }))
}
