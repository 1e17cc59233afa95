// A mode is one way for a frame to move, worked out in integers of any size. Floats would need a
// tolerance to tell "rigid" from "very nearly rigid", and any tolerance is sometimes wrong.
import big { Integer, Nat }
import ./frame { Bar, Joint }

// Joint j moves across at speeds[2 * j], and down at speeds[2 * j + 1]. The handle is the place of
// a speed that's 0 in all of the frame's other modes, and not in this one.
pub data Mode { handle: Size, speeds: List<Integer> }

// The mode in which nothing moves but the handle.
pub fn Mode.single(handle: Size, size: Size) -> Mode {
  Mode { handle, speeds: List.filled_by(size, at => Integer.from_int(Int(at == handle))) }
}

pub fn Mode.moves(self, joint: Size) -> Bool {
  not (@speeds[2 * joint].is_zero() and @speeds[2 * joint + 1].is_zero())
}

// How fast a bar would have to grow, times its length.
pub fn Mode.stretch(self, joints: [Joint], bar: Bar) -> Integer {
  (start, end) = (joints[bar.from].at, joints[bar.to].at)
  across = @speeds[2 * bar.to].sub(@speeds[2 * bar.from]).mul_int(end.x - start.x)
  down = @speeds[2 * bar.to + 1].sub(@speeds[2 * bar.from + 1]).mul_int(end.y - start.y)
  across.add(down)
}

// Mixes in just enough of `pivot` to keep the bar's length.
pub fn Mode.balanced_by(self, pivot: Mode, joints: [Joint], bar: Bar) -> Mode {
  own_stretch = @stretch(joints, bar)
  if own_stretch.is_zero() { return self }
  @mixed(pivot.stretch(joints, bar), pivot, own_stretch).in_lowest_terms()
}

// `times` of this mode, less `other_times` of the other.
fn Mode.mixed(self, times: Integer, other: Mode, other_times: Integer) -> Mode {
  var speeds = List<Integer>()
  for at, speed in @speeds {
    speeds.push(speed.mul(times).sub(other.speeds[at].mul(other_times)))
  }

  Mode { handle: @handle, speeds }
}

// Without this, the number of digits could double with every bar.
fn Mode.in_lowest_terms(self) -> Mode { @divided_by(@common_factor()) }

fn Mode.common_factor(self) -> Integer {
  var factor = Nat.zero()
  for speed in @speeds {
    if not speed.is_zero() { factor = factor.gcd(speed.magnitude) }
  }

  factor.to_integer()
}

fn Mode.divided_by(self, factor: Integer) -> Mode {
  var speeds = List<Integer>()
  for speed in @speeds {
    division = speed.div_rem_truncated(factor) else panic("a mode has no speed")
    if not division.remainder.is_zero() { panic("a common factor left a remainder") }
    speeds.push(division.quotient)
  }

  Mode { handle: @handle, speeds }
}
