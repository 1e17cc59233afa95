// Why a frame's modes account for every motion that it has, and go on doing so as bars are added.
import ../frame { Bar, Joint }
import ../mode { Mode }
import ../motion { Motion, stays_put, stops_nothing }
import ./mixing { is_balanced, mix, mix_is_free, stretches_mix }

// Each mode is a free motion, none is a mix of the others, and there's no motion that they miss.
pub spec fn is_basis(modes: [Mode], joints: [Joint], bars: [Bar]) -> Bool {
  are_free(modes, joints, bars) and have_own_handles(modes) and miss_nothing(modes, joints, bars)
}

pub spec fn are_free(modes: [Mode], joints: [Joint], bars: [Bar]) -> Bool {
  every i in 0..modes.size { modes[i].motion().is_free(joints, bars) }
}

pub spec fn have_own_handles(modes: [Mode]) -> Bool {
  every i in 0..modes.size {
    every j in 0..modes.size { (modes[i].motion().speed(modes[j].handle) != 0) == (i == j) }
  }
}

// With every handle held still, nothing can move.
pub spec fn miss_nothing(modes: [Mode], joints: [Joint], bars: [Bar]) -> Bool {
  every motion: Motion {
    if motion.is_free(joints, bars) and rests_from(0, modes, motion) { motion.is_still() }
  }
}

// The motion is still at the handle of each mode from `first` on.
pub spec fn rests_from(first: Int, modes: [Mode], motion: Motion) -> Bool {
  every i in 0..modes.size {
    if i >= first { motion.speed(modes[i].handle) == 0 }
  }
}

// There's one mode for each loose speed before `end`, in order, and only its handle moves.
pub spec fn are_singles(modes: [Mode], joints: [Joint], end: Int) -> Bool {
  (every i in 0..modes.size { modes[i].handle < end and is_single(modes[i], joints) })
    and (every j in 0..modes.size {
      every i in 0..j { modes[i].handle < modes[j].handle }
    })
    and every at in 0..min(end, 2 * joints.size) {
      joints[at / 2].is_stuck or any mode in modes { mode.handle == at }
    }
}

spec fn is_single(mode: Mode, joints: [Joint]) -> Bool {
  mode.speeds.size == 2 * joints.size
    and mode.handle < 2 * joints.size
    and not joints[mode.handle / 2].is_stuck
    and every at in 0..2 * joints.size { mode.motion().speed(at) == Int(at == mode.handle) }
}

// What's left of a motion when enough of a mode is taken out to bring that mode's handle to rest.
spec fn without_mode(motion: Motion, mode: Mode) -> Motion {
  mix(mode.motion().speed(mode.handle), motion, motion.speed(mode.handle), mode.motion())
}

proof fn taking_out_a_mode(
  modes: [Mode],
  joints: [Joint],
  bars: [Bar],
  bar: Bar,
  motion: Motion,
  taken: Int,
) {
  require are_free(modes, joints, bars),
    have_own_handles(modes),
    motion.is_free(joints, bars),
    0 <= taken < modes.size

  spec mode = modes[taken]
  spec rest = without_mode(motion, mode)
  spec a = mode.motion().speed(mode.handle)
  spec b = motion.speed(mode.handle)
  claim rest.is_free(joints, bars) and a != 0
  claim rest.stretch(joints, bar)
    == a * motion.stretch(joints, bar) - b * mode.motion().stretch(joints, bar)
  claim every i in 0..modes.size {
    if i == taken or motion.speed(modes[i].handle) == 0 { rest.speed(modes[i].handle) == 0 }
  }

  mix_is_free(1, rest, a, motion, b, mode.motion(), joints, bars)
  stretches_mix(1, rest, a, motion, b, mode.motion(), joints, bar)
}

proof fn stillness_stretches_nothing(motion: Motion, joints: [Joint], bar: Bar) {
  require motion.is_still()
  claim motion.stretch(joints, bar) == 0
}

// A bar that no mode stretches isn't stretched by any free motion.
pub proof fn modes_speak_for_all(modes: [Mode], joints: [Joint], bars: [Bar], bar: Bar) {
  require is_basis(modes, joints, bars)
  require every i in 0..modes.size { modes[i].motion().stretch(joints, bar) == 0 }
  claim stops_nothing(joints, bars, bar)

  prove every motion: Motion {
    if motion.is_free(joints, bars) { motion.stretch(joints, bar) == 0 }
  } by {
    take_out_each_mode(modes, joints, bars, bar, motion, modes.size)
  }
}

// Taking the modes out one at a time leaves stillness, and never changes whether the bar stretches.
proof fn take_out_each_mode(
  modes: [Mode],
  joints: [Joint],
  bars: [Bar],
  bar: Bar,
  motion: Motion,
  left: Int,
) {
  require is_basis(modes, joints, bars), motion.is_free(joints, bars)
  require every i in 0..modes.size { modes[i].motion().stretch(joints, bar) == 0 }
  require 0 <= left <= modes.size, rests_from(left, modes, motion)
  claim motion.stretch(joints, bar) == 0
  decreases left

  if left > 0 {
    taking_out_a_mode(modes, joints, bars, bar, motion, left - 1)
    take_out_each_mode(modes, joints, bars, bar, without_mode(motion, modes[left - 1]), left - 1)
  }
}

// A joint that no mode moves isn't moved by any free motion.
pub proof fn modes_show_what_moves(modes: [Mode], joints: [Joint], bars: [Bar], joint: Int) {
  require is_basis(modes, joints, bars)
  claim stays_put(joints, bars, joint) == every mode in modes { not mode.motion().moves(joint) }

  if every mode in modes { not mode.motion().moves(joint) } {
    prove every motion: Motion {
      if motion.is_free(joints, bars) { not motion.moves(joint) }
    } by {
      speed_comes_from_modes(modes, joints, bars, 2 * joint, motion, modes.size)
      speed_comes_from_modes(modes, joints, bars, 2 * joint + 1, motion, modes.size)
    }
  }
}

// Taking the modes out one at a time never changes whether a speed that they all lack is 0.
proof fn speed_comes_from_modes(
  modes: [Mode],
  joints: [Joint],
  bars: [Bar],
  at: Int,
  motion: Motion,
  left: Int,
) {
  require is_basis(modes, joints, bars), motion.is_free(joints, bars)
  require every i in 0..modes.size { modes[i].motion().speed(at) == 0 }
  require 0 <= left <= modes.size, rests_from(left, modes, motion)
  claim motion.speed(at) == 0
  decreases left

  if left > 0 {
    taking_out_a_mode(modes, joints, bars, Bar(0, 0), motion, left - 1)  // Any bar will do.
    speed_comes_from_modes(modes, joints, bars, at, without_mode(motion, modes[left - 1]), left - 1)
  }
}

// The place that a mode had before the pivot was removed from the list.
pub spec fn place_before(place: Int, pivot: Int) -> Int {
  if place < pivot { place } else { place + 1 }
}

pub spec fn are_balanced(
  after: [Mode],
  modes: [Mode],
  pivot: Int,
  joints: [Joint],
  bar: Bar,
) -> Bool {
  0 <= pivot < modes.size and after.size < modes.size and every i in 0..after.size {
    after[i].handle == modes[place_before(i, pivot)].handle
      and is_balanced(
        after[i].motion(),
        modes[place_before(i, pivot)].motion(),
        modes[pivot].motion(),
        joints,
        bar,
      )
  }
}

// One step of elimination turns a basis into a basis for the frame with one more bar.
pub proof fn elimination_keeps_a_basis(
  after: [Mode],
  modes: [Mode],
  pivot: Int,
  joints: [Joint],
  bars: [Bar],
  bar: Bar,
) {
  require is_basis(modes, joints, bars), after.size == modes.size - 1
  require are_balanced(after, modes, pivot, joints, bar),
    modes[pivot].motion().stretch(joints, bar) != 0
  claim is_basis(after, joints, bars + [bar])

  prove every i in 0..after.size { after[i].motion().is_free(joints, bars + [bar]) } by {
    balanced_is_free(
      after[i].motion(),
      modes[place_before(i, pivot)].motion(),
      modes[pivot].motion(),
      joints,
      bars,
      bar,
    )
  }

  handles_are_kept(after, modes, pivot, joints, bar)
  prove every motion: Motion {
    if motion.is_free(joints, bars + [bar]) and rests_from(0, after, motion) { motion.is_still() }
  } by {
    prove every i in 0..modes.size {
      if i < pivot { modes[i].handle == after[i].handle }
    }

    prove every i in 0..modes.size {
      if i > pivot { modes[i].handle == after[i - 1].handle }
    }

    the_bar_holds_the_pivot(modes, pivot, joints, bars, bar, motion)
  }
}

proof fn balanced_is_free(
  balanced: Motion,
  u: Motion,
  pivot: Motion,
  joints: [Joint],
  bars: [Bar],
  bar: Bar,
) {
  require is_balanced(balanced, u, pivot, joints, bar),
    u.is_free(joints, bars),
    pivot.is_free(joints, bars)
  claim balanced.is_free(joints, bars + [bar])
}

proof fn handles_are_kept(after: [Mode], modes: [Mode], pivot: Int, joints: [Joint], bar: Bar) {
  require have_own_handles(modes), are_balanced(after, modes, pivot, joints, bar)
  claim have_own_handles(after)
}

// With the other handles held, only the pivot is left to move, and the new bar stops that.
proof fn the_bar_holds_the_pivot(
  modes: [Mode],
  pivot: Int,
  joints: [Joint],
  bars: [Bar],
  bar: Bar,
  motion: Motion,
) {
  require is_basis(modes, joints, bars),
    0 <= pivot < modes.size,
    modes[pivot].motion().stretch(joints, bar) != 0
  require motion.is_free(joints, bars), motion.stretch(joints, bar) == 0
  require every i in 0..modes.size { i == pivot or motion.speed(modes[i].handle) == 0 }
  claim motion.is_still()

  taking_out_a_mode(modes, joints, bars, bar, motion, pivot)
  stillness_stretches_nothing(without_mode(motion, modes[pivot]), joints, bar)
  prove motion.speed(modes[pivot].handle) == 0
}
