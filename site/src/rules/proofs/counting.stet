// What one more bar does to the count of free motions, however that count is worked out.
import ../frame { Bar, Joint }
import ../motion { Motion, is_spare, motion_count, needs_holding, stops_nothing }
import ./mixing { mix, mix_is_free, stretches_mix }

pub proof fn a_loose_speed_needs_holding(joints: [Joint], at: Int) {
  require 0 <= at < 2 * joints.size
  claim needs_holding(joints, [], at) == not joints[at / 2].is_stuck

  spec alone = Motion { speeds: range_list(0, 2 * joints.size).map(other => Int(other == at)) }
  prove alone.ends_at(at)
  prove joints[at / 2].is_stuck or alone.is_free(joints, [])
}

pub proof fn a_bar_stops_one_motion_or_none(joints: [Joint], bars: [Bar], bar: Bar) {
  claim motion_count(joints, bars + [bar])
    == motion_count(joints, bars) - Int(not stops_nothing(joints, bars, bar))

  spec places = range_list(0, 2 * joints.size)
  if places.first_where(at => is_taken_over(joints, bars, bar, at)) is some(taken) {
    prove every at in 0..2 * joints.size {
      if at != taken { not is_taken_over(joints, bars, bar, at) }
    } by {
      no_two_are_taken_over(joints, bars, bar, min(at, taken), max(at, taken))
    }

    count_differs_at(
      places,
      taken,
      at => needs_holding(joints, bars, at),
      at => needs_holding(joints, bars + [bar], at),
    )
  } else {
    prove every motion: Motion {
      if motion.is_free(joints, bars) { motion.stretch(joints, bar) == 0 }
    } by {
      cancel_each_speed(joints, bars, bar, motion, 2 * joints.size)
    }

    count_same(
      places,
      at => needs_holding(joints, bars, at),
      at => needs_holding(joints, bars + [bar], at),
    )
  }
}

pub proof fn removing_a_brace(joints: [Joint], sticks: [Bar], braces: [Bar], at: Int) {
  require 0 <= at < braces.size

  spec rest = sticks + braces.without(at)
  claim motion_count(joints, rest)
    == motion_count(joints, sticks + braces) + Int(not is_spare(joints, sticks, braces, at))

  a_bar_stops_one_motion_or_none(joints, rest, braces[at])
  order_is_ignored(joints, sticks + braces, rest + [braces[at]])
}

proof fn order_is_ignored(joints: [Joint], bars: [Bar], others: [Bar]) {
  require every bar in bars { others.has(bar) }
  require every bar in others { bars.has(bar) }
  claim motion_count(joints, bars) == motion_count(joints, others)

  prove every motion: Motion {
    motion.is_free(joints, bars) == motion.is_free(joints, others)
  }
}

// This speed needed holding until the bar was added.
spec fn is_taken_over(joints: [Joint], bars: [Bar], bar: Bar, at: Int) -> Bool {
  needs_holding(joints, bars, at) and not needs_holding(joints, bars + [bar], at)
}

// If two motions stretch the bar, the one that ends earlier can cancel the other's stretch.
proof fn no_two_are_taken_over(joints: [Joint], bars: [Bar], bar: Bar, earlier: Int, later: Int) {
  require earlier < later
  claim not (is_taken_over(joints, bars, bar, earlier) and is_taken_over(joints, bars, bar, later))

  prove every u: Motion {
    if u.is_free(joints, bars) and u.ends_at(earlier) and u.stretch(joints, bar) != 0 {
      not is_taken_over(joints, bars, bar, later)
    }
  } by {
    prove every v: Motion {
      if v.is_free(joints, bars) and v.ends_at(later) { needs_holding(joints, bars + [bar], later) }
    } by {
      cancel_a_stretch(joints, bars, bar, u, v, later)
    }
  }
}

proof fn cancel_a_stretch(joints: [Joint], bars: [Bar], bar: Bar, u: Motion, v: Motion, end: Int) {
  require u.is_free(joints, bars), u.is_still_from(end), u.stretch(joints, bar) != 0
  require v.is_free(joints, bars), v.ends_at(end)
  claim needs_holding(joints, bars + [bar], end)

  spec a = u.stretch(joints, bar)
  spec b = v.stretch(joints, bar)
  spec mixed = mix(a, v, b, u)
  mix_is_free(1, mixed, a, v, b, u, joints, bars)
  stretches_mix(1, mixed, a, v, b, u, joints, bar)
  prove mixed.is_free(joints, bars + [bar])
  prove mixed.ends_at(end)
}

// If the bar takes over no speed, then motions that keep its length can cancel any free motion, a
// speed at a time.
proof fn cancel_each_speed(joints: [Joint], bars: [Bar], bar: Bar, motion: Motion, left: Int) {
  require every at in 0..2 * joints.size { not is_taken_over(joints, bars, bar, at) }
  require motion.is_free(joints, bars), 0 <= left <= 2 * joints.size, motion.is_still_from(left)
  claim motion.stretch(joints, bar) == 0
  decreases left

  if left == 0 { return }
  spec last = left - 1
  if motion.speed(last) == 0 {
    cancel_each_speed(joints, bars, bar, motion, last)
    return
  }

  prove every other: Motion {
    if other.is_free(joints, bars + [bar]) and other.ends_at(last) {
      motion.stretch(joints, bar) == 0
    }
  } by {
    spec a = other.speed(last)
    spec b = motion.speed(last)
    spec rest = mix(a, motion, b, other)
    mix_is_free(1, rest, a, motion, b, other, joints, bars)
    stretches_mix(1, rest, a, motion, b, other, joints, bar)
    cancel_each_speed(joints, bars, bar, rest, last)
  }
}
