// What the rules mean by a motion. None of this runs. The claims hold the real code to it.
import ./frame { Bar, Joint }

// A speed across and a speed down for each joint in turn. They're whole numbers of any size, which
// is as good as fractions, since a motion can be scaled up.
pub spec data Motion { speeds: List<Int> }

pub spec fn Motion.speed(self, at: Int) -> Int {
  if 0 <= at < @speeds.size { @speeds[at] } else { 0 }
}

pub spec fn Motion.is_still(self) -> Bool {
  every at in 0..@speeds.size { @speed(at) == 0 }
}

// Half the rate at which the square of a bar's length changes.
pub spec fn Motion.stretch(self, joints: [Joint], bar: Bar) -> Int {
  if bar.to >= joints.size { return 0 }
  (start, end) = (joints[bar.from].at, joints[bar.to].at)
  (@speed(2 * bar.to) - @speed(2 * bar.from)) * (end.x - start.x)
    + (@speed(2 * bar.to + 1) - @speed(2 * bar.from + 1)) * (end.y - start.y)
}

// A free motion leaves the stuck joints where they are, and keeps the length of every bar.
pub spec fn Motion.is_free(self, joints: [Joint], bars: [Bar]) -> Bool {
  @speeds.size == 2 * joints.size
    and (every at in 0..2 * joints.size {
      if joints[at / 2].is_stuck { @speed(at) == 0 }
    })
    and every bar in bars { @stretch(joints, bar) == 0 }
}

pub spec fn Motion.moves(self, joint: Int) -> Bool {
  @speed(2 * joint) != 0 or @speed(2 * joint + 1) != 0
}

// This joint can't move while every bar keeps its length.
pub spec fn stays_put(joints: [Joint], bars: [Bar], joint: Int) -> Bool {
  every motion: Motion {
    if motion.is_free(joints, bars) { not motion.moves(joint) }
  }
}

// No joint can move while every bar keeps its length.
pub spec fn is_rigid(joints: [Joint], bars: [Bar]) -> Bool {
  every motion: Motion {
    if motion.is_free(joints, bars) { motion.is_still() }
  }
}

// Adding `extra` would stop none of the motions that `bars` leave free.
pub spec fn stops_nothing(joints: [Joint], bars: [Bar], extra: Bar) -> Bool {
  every motion: Motion {
    if motion.is_free(joints, bars) { motion.stretch(joints, extra) == 0 }
  }
}

// Removing this brace would free no motion.
pub spec fn is_spare(joints: [Joint], sticks: [Bar], braces: [Bar], at: Int) -> Bool {
  0 <= at < braces.size and stops_nothing(joints, sticks + braces.without(at), braces[at])
}

pub spec fn wastes_nothing(joints: [Joint], sticks: [Bar], braces: [Bar]) -> Bool {
  every at in 0..braces.size { not is_spare(joints, sticks, braces, at) }
}

// The number of independent motions. Go through the speeds from last to first, holding each still.
// This is how many of them weren't still already.
pub spec fn motion_count(joints: [Joint], bars: [Bar]) -> Int {
  range_list(0, 2 * joints.size).count(at => needs_holding(joints, bars, at))
}

pub spec fn needs_holding(joints: [Joint], bars: [Bar], at: Int) -> Bool {
  any motion: Motion { motion.is_free(joints, bars) and motion.ends_at(at) }
}

// This is the last of its speeds that isn't 0.
pub spec fn Motion.ends_at(self, at: Int) -> Bool { @speed(at) != 0 and @is_still_from(at + 1) }

pub spec fn Motion.is_still_from(self, first: Int) -> Bool {
  every at in 0..@speeds.size {
    if at >= first { @speed(at) == 0 }
  }
}
