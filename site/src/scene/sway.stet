// Plays the wobble, for as long as there's something to see.
import ../rules/freedom { Freedom }
import ./pose { Spot }
import ./wobble { Support, Tug, Wobble }

const slip_seconds = 1.5
const steadying_seconds = 2.0
const sagging_seconds = 12.0

var wobble = Wobble(Freedom([]))
pub var support = Support.held
var tug: Tug? = none
var slip_left = 0.0
var seconds_left = 0.0

pub live pose = @wobble.pose

task play {
  run while @seconds_left > 0.0

  var last_frame = await Window.next_frame()
  loop {
    now = await Window.next_frame()

    // A hidden tab gets no frames, so the gap between two is limited.
    advance(min(now - last_frame, 100.0) / 1000.0)
    last_frame = now
  }
}

fn advance(seconds: F64) {
  @wobble.advance(seconds, if @slip_left > 0.0 { :let_go } else { @support }, tug: @tug)
  @slip_left -= seconds
  if @tug is none { @seconds_left -= seconds }
  if @seconds_left <= 0.0 and @support == :held { @wobble.go_home() }
}

// A new house slips for a moment before it's caught, to show what's wrong with it.
pub fn introduce(freedom: Freedom) {
  hold_anew(freedom)
  if prefers_stillness() { return }
  @slip_left = slip_seconds
  @seconds_left += slip_seconds
}

// Holds a house whose icing has changed, and gives it a little shake.
pub fn hold_anew(freedom: Freedom) {
  @wobble = Wobble(freedom)
  @wobble.nudge()
  hold()
}

pub fn hold() {
  (@support, @tug, @slip_left) = (:held, none, 0.0)
  @seconds_left = steadying_seconds
  if prefers_stillness() {
    @wobble.go_home()
    @seconds_left = 0.0
  }
}

// The house goes on from where it is, which suits one that has just lost a brace.
pub fn let_go(freedom: Freedom) {
  @wobble = @wobble.loosened_to(freedom)
  (@support, @tug, @seconds_left) = (:let_go, none, sagging_seconds)
  if prefers_stillness() {
    @wobble.skip_to_deepest_sag()
    @seconds_left = 0.0
  }
}

pub fn grab(joint: Size, toward: Spot) {
  @tug = Tug { joint, toward }
  @seconds_left = sagging_seconds
}

pub fn pull(toward: Spot) {
  if edit @tug is some(finger) { finger.toward = toward }
}

pub fn stop_pulling() { @tug = none }

pub action tug_briefly(joint: Size, toward: Spot) {
  restart if running

  grab(joint, toward)
  await sleep(1s)

  // The pointer may have taken over by now.
  if @tug == (Tug { joint, toward }) { stop_pulling() }
}

fn prefers_stillness() -> Bool { Window.matches_media("(prefers-reduced-motion: reduce)") }
