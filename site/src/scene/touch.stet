// Follows the pointer and the keys on the board, and makes the moves that they add up to.
import vectors { vec2 }
import ../doubles
import ../game
import ../presses
import ../rules/frame { Bar }
import ../rules/geometry { board_width }
import ./hand { Hand, Thing }
import ./hits
import ./pose { Spot }
import ./sway

// An arrow key tugs as hard as a drag of this length.
const key_tug_length = 150.0

pub var hand = Hand()

// Where the pointer is, if it's on the board.
pub var tip: Spot? = none

// Only the pointer that went down last is followed, so a second finger calls off the first's brace.
var pointer: Int? = none

// Whether the pointer went down on a brace or its tag, so that its release can ask for a double
// click to count once. That's so even if it only calls off a half-piped brace, since a second click
// would then nibble.
var is_press_on_brace = false

pub fn press(event: PointerEvent) {
  if not presses.is_pointer_on_board(event) { return }
  if event.button != 0 or @pointer is not none { cancel() }
  if event.button != 0 { return }
  @pointer = event.id
  @is_press_on_brace = hits.brace_at(spot_at(event)) is not none
  @tip = spot_at(event)
  match hits.thing_at(spot_at(event), @hand) {
    :gumdrop(joint) if game.is_let_go => sway.grab(joint, spot_at(event))
    thing => begin(thing)
  }
}

pub fn follow(event: PointerEvent) {
  if @pointer is some(id) and id != event.id { return }
  @tip = spot_at(event)
  @hand.move_to(hits.thing_at(spot_at(event), @hand))
  sway.pull(spot_at(event))
}

pub fn release(event: PointerEvent) {
  if @pointer != event.id { return }
  @pointer = none
  sway.stop_pulling()
  finish()
  if @is_press_on_brace { doubles.count_once() }
}

pub fn leave() {
  if @pointer is not none { return }
  @tip = none
  @hand.move_to(:nothing)
}

pub fn cancel() {
  @pointer = none
  @hand = Hand()
  sway.stop_pulling()
}

// A tap that's made by the keyboard or by a screen reader.
pub fn tap(thing: Thing) {
  @tip = none
  begin(thing)
  finish()
}

// A pointer's click has already been followed, from its press to its release.
pub fn click(thing: Thing, event: PointerEvent) {
  if not presses.is_pointer_click_on_board(event) { tap(thing) }
}

// The keyboard can't point, so its focus shows what a swap would take before Enter takes it.
pub fn focus(thing: Thing) {
  (some(anchor), :gumdrop(joint)) = (@hand.anchor, thing) else return
  is_across_icing = not game.bracing.crossed_by(Bar(anchor, joint)).is_empty()
  if is_across_icing and @pointer is none { @hand.move_to(thing) }
}

pub fn blur(thing: Thing) {
  is_aimed_at = @hand.planned() is not none and @hand.over == thing
  if is_aimed_at and @pointer is none { @hand.move_to(:nothing) }
}

// Unless the house has been let go, the arrow keys are left to scroll the page.
pub fn tug_by_key(joint: Size, event: KeyEvent) {
  if not game.is_let_go or event.alt or event.ctrl or event.meta { return }
  way: Spot = match event.key {
    "ArrowLeft" => vec2(-1.0, 0.0)
    "ArrowRight" => vec2(1.0, 0.0)
    "ArrowUp" => vec2(0.0, -1.0)
    "ArrowDown" => vec2(0.0, 1.0)
    else => return
  }

  event.prevent_default()
  sway.tug_briefly(joint, game.pose.spots[joint] + way * key_tug_length)
}

// Starting a brace steadies the house.
fn begin(thing: Thing) {
  if thing is :gumdrop(_) { game.hold() }
  @hand.press(thing)
}

fn finish() {
  move = @hand.release() else return
  match move {
    :pipe(brace) => game.pipe(brace)
    :nibble(brace) => game.nibble(brace)
  }
}

fn spot_at(event: PointerEvent) -> Spot { vec2(event.x, event.y) * F64(board_width) / event.width }
