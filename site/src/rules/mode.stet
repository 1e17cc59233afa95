// A mode is one way for a frame to move, worked out in integers of any size. Floats would need a
// tolerance to tell "rigid" from "very nearly rigid", and any tolerance is sometimes wrong.
import big { Integer, Nat }
import ./frame { Bar, Joint }
import ./motion { Motion }
import ./proofs/mixing { is_balanced, is_mix, mix_is_balanced }

// Joint j moves across at speeds[2 * j], and down at speeds[2 * j + 1]. The handle is the place of
// a speed that's 0 in all of the frame's other modes, and not in this one.
pub data Mode { handle: Size, speeds: List<Integer> }

pub spec fn Mode.motion(self) -> Motion {
  claim result.speeds.size == @speeds.size
  claim every at in 0..@speeds.size { result.speed(at) == @speeds[at].value() }

  Motion { speeds: @speeds.map(speed => speed.value()) }
}

// The mode in which nothing moves but the handle.
pub fn Mode.single(handle: Size, size: Size) -> Mode {
  claim result.handle == handle and result.speeds.size == size
  claim every at in 0..size { result.motion().speed(at) == Int(at == handle) }

  Mode { handle, speeds: List.filled_by(size, at => Integer.from_int(Int(at == handle))) }
}

pub fn Mode.moves(self, joint: Size) -> Bool {
  claim result == @motion().moves(joint)

  not (@speeds[2 * joint].is_zero() and @speeds[2 * joint + 1].is_zero())
}

// How fast a bar would have to grow, times its length.
pub fn Mode.stretch(self, joints: [Joint], bar: Bar) -> Integer {
  claim result.value() == @motion().stretch(joints, bar)

  (start, end) = (joints[bar.from].at, joints[bar.to].at)
  across = @speeds[2 * bar.to].sub(@speeds[2 * bar.from]).mul_int(end.x - start.x)
  down = @speeds[2 * bar.to + 1].sub(@speeds[2 * bar.from + 1]).mul_int(end.y - start.y)
  across.add(down)
}

// How fast a bar turns, times the square of its length.
pub fn Mode.spin(self, joints: [Joint], bar: Bar) -> Integer {
  (start, end) = (joints[bar.from].at, joints[bar.to].at)
  across = @speeds[2 * bar.to].sub(@speeds[2 * bar.from]).mul_int(end.y - start.y)
  down = @speeds[2 * bar.to + 1].sub(@speeds[2 * bar.from + 1]).mul_int(end.x - start.x)
  down.sub(across)
}

// Mixes in just enough of `pivot` to keep the bar's length.
pub fn Mode.balanced_by(self, pivot: Mode, joints: [Joint], bar: Bar) -> Mode {
  proved require pivot.speeds.size == @speeds.size and pivot.motion().stretch(joints, bar) != 0
  claim result.handle == @handle
  claim is_balanced(result.motion(), @motion(), pivot.motion(), joints, bar)

  own_stretch = @stretch(joints, bar)
  if own_stretch.is_zero() { return self }
  pivot_stretch = pivot.stretch(joints, bar)
  mixed = @mixed(pivot_stretch, pivot, own_stretch)

  // If it weren't put in lowest terms, the number of digits could double with every bar.
  factor = mixed.common_factor()
  reduced = mixed.divided_by(factor)
  proof mix_is_balanced(factor.value(), reduced.motion(), @motion(), pivot.motion(), joints, bar)
  reduced
}

// `times` of this mode, less `other_times` of the other.
fn Mode.mixed(self, times: Integer, other: Mode, other_times: Integer) -> Mode {
  proved require other.speeds.size == @speeds.size
  claim result.handle == @handle
  claim is_mix(1, result.motion(), times.value(), @motion(), other_times.value(), other.motion())

  var speeds = List<Integer>()
  for at, speed in @speeds {
    invariant speeds.size == at
    invariant every done in 0..at {
      speeds[done].value()
        == times.value() * @speeds[done].value() - other_times.value() * other.speeds[done].value()
    }

    speeds.push(speed.mul(times).sub(other.speeds[at].mul(other_times)))
  }

  Mode { handle: @handle, speeds }
}

fn Mode.common_factor(self) -> Integer {
  var factor = Nat.zero()
  for speed in @speeds {
    if not speed.is_zero() { factor = factor.gcd(speed.magnitude) }
  }

  factor.to_integer()
}

fn Mode.divided_by(self, factor: Integer) -> Mode {
  claim result.handle == @handle and result.speeds.size == @speeds.size
  claim @speeds.is_empty() or factor.value() != 0
  claim every at in 0..@speeds.size {
    factor.value() * result.motion().speed(at) == @motion().speed(at)
  }

  var speeds = List<Integer>()
  for at, speed in @speeds {
    invariant speeds.size == at and (at == 0 or factor.value() != 0)
    invariant every done in 0..at {
      factor.value() * speeds[done].value() == @speeds[done].value()
    }

    division = speed.div_rem_truncated(factor) else panic("a mode has no speed")
    if not division.remainder.is_zero() { panic("a common factor left a remainder") }
    speeds.push(division.quotient)
  }

  Mode { handle: @handle, speeds }
}
