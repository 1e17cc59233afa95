// Checks the verdict by real, finite moves, where the proofs are about a motion's first instant.
// Every gumdrop that isn't in the snow is knocked out of place, and then moved as little as will
// give the bars their lengths back. Whatever can't move has to end up at home.
import random
import ./frame { Bar, Joint }
import ./geometry { Point }
import ./samples { random_bracings, sample_houses }

// These are in millimeters. The knock is small, since a frame that's only just rigid can have a
// second shape close by, which it couldn't reach without stretching.
const knock = 0.001
const as_good_as_home = 1e-12

const rounds = 6

test "a knocked gumdrop settles back home just if the rules say that it can't move" {
  set_time_limit(120s)
  house = sample_houses[each(0..sample_houses.size)]
  bracings = random_bracings(house, 60)
  expect bracings.any(bracing => bracing.passes())
  for bracing in bracings {
    is_away = settle(house.joints, house.sticks + bracing.braces)
    expect bracing.passes() == not is_away.has(true)
    expect List.filled_by(is_away.size, joint => bracing.freedom.can_move(joint)) == is_away
  }
}

// Returns whether each joint ends up away from home.
fn settle(joints: [Joint], bars: [Bar]) -> List<Bool> {
  var dice = random.new(1225)
  var offsets = List.filled_by(2 * joints.size, at => {
    if joints[at / 2].is_stuck { 0.0 } else { knock * (2.0 * dice.float() - 1.0) }
  })

  for _ in 0..rounds { mend_lengths(edit offsets, joints, bars) }
  expect bars.all(bar => strain_of(bar, joints, offsets).error.abs() < 1e-12)
  offsets.chunks(2).map(offset => offset.any(part => part.abs() > as_good_as_home))
}

// A bar's error, and the way in which that grows fastest.
data Strain { error: F64, slope: List<F64> }

// One round of Newton's method. Once a bar is mended, the others may only move at right angles to
// its slope. The steepest goes first, since a wasted brace is left with hardly any slope to divide
// by.
fn mend_lengths(edit offsets: List<F64>, joints: [Joint], bars: [Bar]) {
  var strains = bars.map(bar => strain_of(bar, joints, offsets))
  loop {
    strains.sort_with((one, other) => dot(one.slope, one.slope) < dot(other.slope, other.slope))
    steepest = strains.pop() else return
    steepness = dot(steepest.slope, steepest.slope)
    if steepness < 1e-14 { return }
    subtract(edit offsets, steepest.error / steepness, steepest.slope)
    for edit strain in strains {
      share = dot(strain.slope, steepest.slope) / steepness
      subtract(edit strain.slope, share, steepest.slope)
      strain.error -= share * steepest.error
    }
  }
}

// The error is in the square of the bar's length.
fn strain_of(bar: Bar, joints: [Joint], offsets: [F64]) -> Strain {
  (start, end) = (joints[bar.from], joints[bar.to])
  var strain = Strain { error: 0.0, slope: List.filled(offsets.size, 0.0) }
  for axis, span in [F64(end.at.x - start.at.x), F64(end.at.y - start.at.y)] {
    change = offsets[2 * bar.to + axis] - offsets[2 * bar.from + axis]
    strain.error += change * (2.0 * span + change)
    if not end.is_stuck { strain.slope[2 * bar.to + axis] = 2.0 * (span + change) }
    if not start.is_stuck { strain.slope[2 * bar.from + axis] = -2.0 * (span + change) }
  }

  strain
}

fn dot(one: [F64], other: [F64]) -> F64 {
  var total = 0.0
  for at, part in one { total += part * other[at] }
  total
}

fn subtract(edit from: List<F64>, times: F64, other: [F64]) {
  for at, part in other { from[at] -= times * part }
}
