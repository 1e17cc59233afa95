// Why a house has as few braces as it could have just if none of them is wasted.
import ../frame { Bar, Joint }
import ../motion { is_spare, motion_count, wastes_nothing }
import ./counting { a_bar_stops_one_motion_or_none, removing_a_brace }

pub proof fn each_brace_counts_unless_one_is_spare(joints: [Joint], sticks: [Bar], braces: [Bar]) {
  claim (motions_stopped(joints, sticks, braces) == braces.size)
    == wastes_nothing(joints, sticks, braces)

  piping_in_turn(joints, sticks, braces)

  // The other braces would stop as many motions without a spare one, and there are too few of them.
  prove every at in 0..braces.size {
    if is_spare(joints, sticks, braces, at) {
      motions_stopped(joints, sticks, braces) < braces.size
    }
  } by {
    removing_a_brace(joints, sticks, braces, at)
    piping_in_turn(joints, sticks, braces.without(at))
  }
}

spec fn motions_stopped(joints: [Joint], sticks: [Bar], braces: [Bar]) -> Int {
  motion_count(joints, sticks) - motion_count(joints, sticks + braces)
}

// A brace either stops one motion as it's piped, or is spare from then on.
proof fn piping_in_turn(joints: [Joint], sticks: [Bar], braces: [Bar]) {
  claim motions_stopped(joints, sticks, braces) <= braces.size
  claim if wastes_nothing(joints, sticks, braces) {
    motions_stopped(joints, sticks, braces) == braces.size
  }

  decreases braces.size

  if braces.last() is some(last) {
    spec earlier = braces[..braces.size - 1]
    piping_in_turn(joints, sticks, earlier)
    a_bar_stops_one_motion_or_none(joints, sticks + earlier, last)
    prove braces.without(earlier.size) == earlier
    prove every at in 0..earlier.size {
      if is_spare(joints, sticks, earlier, at) { is_spare(joints, sticks, braces, at) }
    }
  }
}
