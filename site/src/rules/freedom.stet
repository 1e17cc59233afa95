// Works out all the ways in which a frame can move, by Gaussian elimination, one bar at a time.
import ./frame { Bar, Joint }
import ./mode { Mode }

pub type Freedom {
  pub readonly joints: List<Joint>,
  pub readonly bars: List<Bar>,
  modes: List<Mode>,
}

// With no bars, each loose joint can go across or down by itself.
pub fn Freedom.new(joints: [Joint]) -> Freedom {
  var modes = List<Mode>()
  for handle in 0..2 * joints.size {
    if not joints[handle / 2].is_stuck { modes.push(Mode.single(handle, 2 * joints.size)) }
  }

  Freedom { joints, bars: [], modes }
}

// The number of independent motions.
pub fn Freedom.count(self) -> Size { @modes.size }

pub fn Freedom.can_move(self, joint: Size) -> Bool { @modes.any(mode => mode.moves(joint)) }

// Whether the ends of this bar would keep their distance even without it.
pub fn Freedom.holds(self, bar: Bar) -> Bool { @first_to_stretch(bar) is none }

fn Freedom.first_to_stretch(self, bar: Bar) -> Size? {
  for at, mode in @modes {
    if not mode.stretch(@joints, bar).is_zero() { return at }
  }

  none
}

// A new bar uses up one mode that stretches it, to cancel the stretch in each of the others.
pub fn Freedom.with_bar(self, bar: Bar) -> Freedom {
  bars = @bars + [bar]
  pivot = @first_to_stretch(bar) else return Freedom { ..self, bars }
  var modes = List<Mode>()
  for at, mode in @modes {
    if at != pivot { modes.push(mode.balanced_by(@modes[pivot], @joints, bar)) }
  }

  Freedom { joints: @joints, bars, modes }
}

pub fn Freedom.with_bars(self, bars: [Bar]) -> Freedom {
  var freedom = self
  for bar in bars { freedom = freedom.with_bar(bar) }
  freedom
}
