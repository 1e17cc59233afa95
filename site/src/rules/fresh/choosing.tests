// How the seeds were chosen. People have saved and shared those houses, so they're never to change.
import vectors { vec2 }
import ../../scene/pose { Pose }
import ../house { Finish, House }
import ./baking { bake_from }
import ./inspector { fault_in }
import ./names { Kind, Name, last_number }
import ./sketches { seeds_per_layout, sketched_house }
import ./taster { flaw_in }

// A house's rooms and roofs are arranged as in none of this many before it.
pub const variety = 20

// The seeds for the first `count` numbers. No two have one layout.
pub fn choose_seeds(kind: Kind, count: Size) -> List<Int> {
  var seeds = List<Int>(), chosen = List<House>(), layout = 0
  while seeds.size < count {
    name = Name { kind, number: seeds.size + 1 }
    if choose_details(layout, name, chosen) is some((seed, house)) {
      seeds.push(seed)
      chosen.push(house)
    }

    layout += 1
  }

  seeds
}

fn choose_details(layout: Int, name: Name, earlier: [House]) -> (Int, House)? {
  // A layout is given up once this many of its seeds in a row have made unsound buildings.
  patience = 30
  var last_sound = 0
  for attempt in 0..seeds_per_layout {
    if attempt > last_sound + patience { break }
    seed = layout * seeds_per_layout + attempt
    building = sketched_house(name.kind, seed) else continue
    fault = fault_in(name.kind, building)
    if fault == :wrong_size or is_recent(building, earlier) { break }
    if fault is not none or not stands_out(building, earlier) { continue }
    last_sound = attempt
    house = bake_from(seed, name) else continue
    if flaw_in(name.kind, house) is none { return (seed, house) }
  }

  none
}

fn is_recent(house: House, earlier: [House]) -> Bool {
  earlier[max(earlier.size - variety, 0)..].any(other => arrangement(other) == arrangement(house))
}

// The first house comes after the last.
fn stands_out(house: House, earlier: [House]) -> Bool {
  previous = earlier.last() else return true
  look_different(house, previous)
    and (earlier.size + 1 < last_number or look_different(house, earlier[0]))
}

// How many corners each wall and each roof has. A mirror image counts as the same.
pub fn arrangement(house: House) -> List<(Int, Int)> {
  house.panels.map(panel => (Int(panel.finish), panel.corners.size)).sorted()
}

// Their rooms and roofs differ, and so does a third of the picture that they cover.
pub fn look_different(one: House, other: House) -> Bool {
  (first, second) = (picture_of(one), picture_of(other))
  var covered = 0, changed = 0
  for at, finish in first {
    covered += Int(finish is not none or second[at] is not none)
    changed += Int(finish != second[at])
  }

  arrangement(one) != arrangement(other) and 3 * changed >= covered
}

// Wall, roof or sky, every 2 cm.
fn picture_of(house: House) -> List<Finish?> {
  pose = Pose.at_rest(house.joints)
  List.filled_by(40 * 28, at => {
    spot = vec2(F64(at % 40 * 20), F64(at / 40 * 20))
    house.panels.first_where(panel => pose.surrounds(panel.corners, spot))?.finish
  })
}
