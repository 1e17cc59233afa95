import ../house { House }
import ../plans { round_window }
import ./inspector { fault_in }

// The inspector asks the referee, who only judges houses. Neither reads a name or a story.
pub fn sketched_house(kind: Kind, seed: Int) -> House? {
  (try sketch(kind, seed)).to_house("", "", 0)
}

fn first_sound_house(kind: Kind) -> House {
  for seed in 0..100_000_000 by seeds_per_layout {
    house = sketched_house(kind, seed) else continue
    if fault_in(kind, house) is none { return house }
  }

  panic("no seed makes a sound building")
}

test "each size has a seed whose building passes inspection, as that size alone" {
  kind = each(Kind.all)
  house = first_sound_house(kind)
  for other in Kind.all {
    expect fault_in(other, house) == if other == kind { none } else { :wrong_size }
  }
}

test "any seed can be sketched, and its door stands in the snow" (kind: Kind, seed: u32) {
  building = sketch(kind, seed) else return
  door = building.windows[0]
  expect door.shape == :door and door.center.y + door.half_height == 560
}

test "the inspector notices a building that's been spoiled" {
  sound = first_sound_house(:manor)
  (one, other) = (sound.joints[0].at, sound.joints[sound.joints.size - 1].at)
  var crowded = copy sound, wide = copy sound, doorless = copy sound, astray = copy sound
  crowded.joints[1].at.x = one.x + 89
  wide.joints[0].at.x = 89
  _ = doorless.windows.remove(0)
  astray.windows.push(each(round_window(40, 40, 20), round_window(other.x, other.y + 30, 20)))
  expect [crowded, wide, doorless, astray].map(house => fault_in(:manor, house))
    == [some(:gumdrops_too_close), :too_near_the_edge, :part_missing, :window_astray]
}

// This was Manor No. 7 at first. G, H and I are level, and the wobble kept them so.
test "the inspector notices three gumdrops in a straight line" {
  house = sketched_house(:manor, 163096) else panic("that seed makes a building")
  expect fault_in(:manor, house) == :gumdrops_in_line
}
