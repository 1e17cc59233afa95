// Works out all the ways in which a frame can move, by Gaussian elimination, one bar at a time.
import ./frame { Bar, Joint }
import ./mode { Mode }
import ./motion { is_rigid, motion_count, needs_holding, stays_put, stops_nothing }
import ./proofs/basis
import ./proofs/counting

pub type Freedom {
  pub readonly joints: List<Joint>,
  pub readonly bars: List<Bar>,
  modes: List<Mode>,
}
  claim basis.is_basis(@modes, @joints, @bars)
  claim @modes.size == motion_count(@joints, @bars)

// With no bars, each loose joint can go across or down by itself.
pub fn Freedom.new(joints: [Joint]) -> Freedom {
  claim result.joints == joints and result.bars.is_empty()

  var modes = List<Mode>()
  for handle in 0..2 * joints.size {
    invariant basis.are_singles(modes, joints, handle)
    invariant modes.size == range_list(0, handle).count(at => needs_holding(joints, [], at))

    proof counting.a_loose_speed_needs_holding(joints, handle)
    if not joints[handle / 2].is_stuck { modes.push(Mode.single(handle, 2 * joints.size)) }
  }

  Freedom { joints, bars: [], modes }
}

// The number of independent motions.
pub fn Freedom.count(self) -> Size {
  claim result == motion_count(@joints, @bars)
  claim (result == 0) == is_rigid(@joints, @bars)

  @modes.size
}

pub fn Freedom.can_move(self, joint: Size) -> Bool {
  claim result == not stays_put(@joints, @bars, joint)

  proof basis.modes_show_what_moves(@modes, @joints, @bars, joint)
  @modes.any(mode => mode.moves(joint))
}

pub fn Freedom.turn_together(self, one: Bar, other: Bar) -> Bool {
  one_scale = one.segment(@joints).length_squared()
  other_scale = other.segment(@joints).length_squared()
  @modes.all(
    mode => mode.spin(@joints, one).mul_int(other_scale)
      == mode.spin(@joints, other).mul_int(one_scale)
  )
}

// Whether the ends of this bar would keep their distance even without it.
pub fn Freedom.holds(self, bar: Bar) -> Bool {
  claim result == stops_nothing(@joints, @bars, bar)

  @first_to_stretch(bar) is none
}

fn Freedom.first_to_stretch(self, bar: Bar) -> Size? {
  claim (result is none) == stops_nothing(@joints, @bars, bar)
  claim if result is some(at) {
    at < @modes.size and @modes[at].motion().stretch(@joints, bar) != 0
  }

  for at, mode in @modes {
    if not mode.stretch(@joints, bar).is_zero() { return at }
  }

  proof basis.modes_speak_for_all(@modes, @joints, @bars, bar)
  none
}

// A new bar uses up one mode that stretches it, to cancel the stretch in each of the others.
pub fn Freedom.with_bar(self, bar: Bar) -> Freedom {
  claim result.joints == @joints and result.bars == @bars + [bar]
  claim result.count() == if stops_nothing(@joints, @bars, bar) { @count() } else { @count() - 1 }

  proof counting.a_bar_stops_one_motion_or_none(@joints, @bars, bar)
  bars = copy @bars + [bar]
  pivot = @first_to_stretch(bar) else return Freedom { ..copy self, bars }
  var modes = List<Mode>()
  for at, mode in @modes {
    invariant modes.size == if at > pivot { at - 1 } else { at }

    // Each mode so far is an old one, with its stretch canceled.
    invariant basis.are_balanced(modes, @modes, pivot, @joints, bar)

    if at != pivot { modes.push(mode.balanced_by(@modes[pivot], @joints, bar)) }
  }

  proof basis.elimination_keeps_a_basis(modes, @modes, pivot, @joints, @bars, bar)
  Freedom { joints: copy @joints, bars, modes }
}

pub fn Freedom.with_bars(self, bars: [Bar]) -> Freedom {
  claim result.joints == @joints and result.bars == @bars + bars
  claim @count() - bars.size <= result.count() <= @count()

  var freedom = self
  for at, bar in bars {
    invariant @count() - at <= freedom.count() <= @count()

    freedom = freedom.with_bar(bar)
  }

  freedom
}
