// Lets a house sag. Each step moves the gumdrops freely, and then pulls every bar back to its
// length, so the house can only go along a motion that's free. It's just for show, and decides
// nothing.
import vectors { vec2 }
import ../rules/frame { Bar }
import ../rules/freedom { Freedom }
import ../rules/geometry { board_height, board_width }
import ./pose { Pose, Spot }

// Lengths are in millimeters, and times in seconds.
const longest_step = 1.0 / 480.0
const passes_per_step = 8
const gravity = 520.0
const gust = 520.0
const gust_seconds = 3.5
const strongest_tug = 2500.0
const nudge_speed = 150.0

// A house leans on the edges of the board. These leave room for a gumdrop and its mark on a phone,
// where they're largest.
const top_left: Spot = vec2(28.0, 28.0)
const bottom_right: Spot = vec2(F64(board_width) - 28.0, F64(board_height) - 44.0)

pub type Support = held | let_go

// A finger that's pulling a gumdrop toward itself.
pub data Tug { joint: Size, toward: Spot }

pub type Wobble {
  pub readonly pose: Pose,
  speeds: List<Spot>,
  // This is 0 for a joint that the rules say can't move, and 1 for the rest.
  give: List<F64>,
  bars: List<(Bar, F64)>,
  // The other distances that the rules say can't change. Where bars are nearly in line, a stretch
  // that's too small to see would let a rigid group fold up, so these are kept too.
  spans: List<(Bar, F64)>,
  age: F64 = 0.0,
}

pub fn Wobble.new(freedom: Freedom) -> Wobble {
  pose = Pose.at_rest(freedom.joints)
  Wobble {
    speeds: List.filled(pose.homes.size, vec2(0.0, 0.0)),
    give: List.filled_by(pose.homes.size, joint => if freedom.can_move(joint) { 1.0 } else { 0.0 }),
    bars: with_lengths(freedom.bars, pose),
    spans: with_lengths(fixed_spans(freedom), pose),
    pose,
  }
}

fn with_lengths(bars: [Bar], pose: Pose) -> List<(Bar, F64)> {
  bars.map(bar => (bar, (pose.homes[bar.to] - pose.homes[bar.from]).length()))
}

fn fixed_spans(freedom: Freedom) -> List<Bar> {
  var spans = List<Bar>()
  for to in 0..freedom.joints.size {
    for from in 0..to {
      if not (freedom.can_move(from) or freedom.can_move(to)) { continue }
      span = Bar(from, to)
      if freedom.holds(span) and not freedom.bars.has(span) { spans.push(span) }
    }
  }

  spans
}

pub fn Wobble.loosened_to(self, freedom: Freedom) -> Wobble {
  Wobble { ..Wobble(freedom), pose: copy @pose, speeds: copy @speeds }
}

pub fn Wobble.go_home(edit self) {
  @pose.spots = copy @pose.homes
  @speeds.fill(vec2(0.0, 0.0))
}

pub fn Wobble.nudge(edit self) {
  for joint in 0..@speeds.size {
    @speeds[joint] += eddy(joint, 1.0) * nudge_speed * @give[joint]
  }
}

pub fn Wobble.advance(edit self, seconds: F64, support: Support, tug: Tug? = none) {
  steps = (seconds / longest_step).ceil()
  for _ in 0..steps.to_int_clamped(0, 10_000) { @step(seconds / steps, support, tug) }
}

// For a still picture. At any fixed time, the house might be swinging back through upright.
pub fn Wobble.skip_to_deepest_sag(edit self) {
  var frames = List<Wobble>()
  for _ in 0..30 {
    @advance(0.1, :let_go)
    frames.push(copy self)
  }

  self = copy frames.max_by(frame => frame.pose.sag()) else panic("there are frames")
}

fn Wobble.step(edit self, seconds: F64, support: Support, tug: Tug?) {
  before = copy @pose.spots
  for joint in 0..before.size {
    force = @force_on(joint, support) + @tug_on(joint, tug)
    @pose.spots[joint] += (@speeds[joint] + force * seconds) * (seconds * @give[joint])
  }

  restore_lengths(edit @pose.spots, @spans, @give)
  for _ in 0..passes_per_step {
    for edit spot in @pose.spots { spot = spot.max(top_left).min(bottom_right) }
    restore_lengths(edit @pose.spots, @bars, @give)
  }

  for joint, spot in before { @speeds[joint] = (@pose.spots[joint] - spot) / seconds }
  @age += seconds
}

// Hands hold a house firmly. Without them the gumdrops hardly resist, until they're well squashed.
fn Wobble.force_on(self, joint: Size, support: Support) -> Spot {
  to_home = @pose.homes[joint] - @pose.spots[joint]
  if support == :held { return to_home * 110.0 - @speeds[joint] * 7.0 }
  wind = eddy(joint, @age) * (gust * (-@age / gust_seconds).exp())
  squash = to_home * (0.6 + to_home.length_squared() / 700.0)
  vec2(0.0, gravity) + wind + squash - @speeds[joint] * 1.5
}

fn Wobble.tug_on(self, joint: Size, tug: Tug?) -> Spot {
  if tug is some(finger) and finger.joint == joint {
    pull = (finger.toward - @pose.spots[joint]) * 160.0 - @speeds[joint] * 16.0
    return pull.normalize_or_zero() * min(pull.length(), strongest_tug)
  }

  vec2(0.0, 0.0)
}

fn restore_lengths(edit spots: List<Spot>, bars: [(Bar, F64)], give: [F64]) {
  for (bar, length) in bars {
    total_give = give[bar.from] + give[bar.to]
    if total_give == 0.0 { continue }
    span = spots[bar.to] - spots[bar.from]
    excess = span * ((1.0 - length / span.length()) / total_give)
    spots[bar.from] += excess * give[bar.from]
    spots[bar.to] -= excess * give[bar.to]
  }
}

// The wind blows each joint a slightly different way, so that it finds every kind of motion.
fn eddy(joint: Size, time: F64) -> Spot {
  turn = F64(joint) * 2.4 + time * 2.9
  vec2((time * 1.9 + 0.3).sin() + 0.6 * turn.cos(), 0.6 * turn.sin())
}
