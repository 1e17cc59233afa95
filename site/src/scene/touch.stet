// Follows the pointer and the keys on the board, and makes the moves that they add up to.
import vectors { vec2 }
import ../doubles
import ../game
import ../presses
import ../rules/frame { Bar }
import ../rules/geometry { board_width }
import ./hand { Hand, Thing }
import ./pose { Spot, box_near }
import ./sway
import ./tags { tag_reach, tag_spot }

// A gumdrop wins over the braces that meet at it, and is easy to hit where there are none.
const gumdrop_core = 28.0
const brace_reach = 20.0
const gumdrop_reach = 48.0

// An "eat me" tag wins over all of those, apart from a gumdrop that's drawn on top of it.
const gumdrop_radius = 17.0

// The mark under a loose gumdrop is part of it, just as far across and down as sweets.css draws it.
const mark_reach: Spot = vec2(20.0, 32.0)
const phone_scale = 1.3

// An arrow key tugs as hard as a drag of this length.
const key_tug_length = 150.0

pub var hand = Hand()

// Where the pointer is, if it's on the board.
pub var tip: Spot? = none

// Only the pointer that went down last is followed, so a second finger calls off the first's brace.
var pointer: Int? = none

// This holds even for a press that only ends a half-piped brace, since a second one would nibble.
var is_press_on_brace = false

pub fn press(event: PointerEvent) {
  if not presses.is_pointer_on_board(event) { return }
  if event.button != 0 or @pointer is not none { cancel() }
  if event.button != 0 { return }
  @pointer = event.id
  @is_press_on_brace = brace_at(spot_at(event)) is not none
  @tip = spot_at(event)
  match thing_at(spot_at(event)) {
    :gumdrop(joint) if game.is_let_go => sway.grab(joint, spot_at(event))
    thing => begin(thing)
  }
}

pub fn follow(event: PointerEvent) {
  if @pointer is some(id) and id != event.id { return }
  @tip = spot_at(event)
  @hand.move_to(thing_at(spot_at(event)))
  sway.pull(spot_at(event))
}

pub fn release(event: PointerEvent) {
  if @pointer != event.id { return }
  @pointer = none
  sway.stop_pulling()
  finish()
  if @is_press_on_brace { doubles.count_once() }
}

pub fn leave() {
  if @pointer is not none { return }
  @tip = none
  @hand.move_to(:nothing)
}

pub fn cancel() {
  @pointer = none
  @hand = Hand()
  sway.stop_pulling()
}

// A tap that's made by the keyboard or by a screen reader.
pub fn tap(thing: Thing) {
  @tip = none
  begin(thing)
  finish()
}

// A pointer's click has already been followed, from its press to its release.
pub fn click(thing: Thing, event: PointerEvent) {
  if not presses.is_pointer_click_on_board(event) { tap(thing) }
}

// The keyboard can't point, so its focus shows what a swap would take before Enter takes it.
pub fn focus(thing: Thing) {
  (some(anchor), :gumdrop(joint)) = (@hand.anchor, thing) else return
  is_across_icing = not game.bracing.crossed_by(Bar(anchor, joint)).is_empty()
  if is_across_icing and @pointer is none { @hand.move_to(thing) }
}

pub fn blur(thing: Thing) {
  is_aimed_at = @hand.planned() is not none and @hand.over == thing
  if is_aimed_at and @pointer is none { @hand.move_to(:nothing) }
}

// Unless the house has been let go, the arrow keys are left to scroll the page.
pub fn tug_by_key(joint: Size, event: KeyEvent) {
  if not game.is_let_go or event.alt or event.ctrl or event.meta { return }
  way: Spot = match event.key {
    "ArrowLeft" => vec2(-1.0, 0.0)
    "ArrowRight" => vec2(1.0, 0.0)
    "ArrowUp" => vec2(0.0, -1.0)
    "ArrowDown" => vec2(0.0, 1.0)
    else => return
  }

  event.prevent_default()
  sway.tug_briefly(joint, game.pose.spots[joint] + way * key_tug_length)
}

// Starting a brace steadies the house.
fn begin(thing: Thing) {
  if thing is :gumdrop(_) { game.hold() }
  @hand.press(thing)
}

fn finish() {
  move = @hand.release() else return
  match move {
    :pipe(brace) => game.pipe(brace)
    :nibble(brace) => game.nibble(brace)
  }
}

fn spot_at(event: PointerEvent) -> Spot { vec2(event.x, event.y) * F64(board_width) / event.width }

fn thing_at(spot: Spot) -> Thing {
  if @hand.anchor is none and brace_at(spot) is some(brace) { return :brace(brace) }
  if game.pose.gumdrop_near(spot, gumdrop_reach) is some(joint) {
    :gumdrop(joint)
  } else {
    :nothing
  }
}

fn brace_at(spot: Spot) -> Bar? {
  if tag_at(spot) is some(brace) { return brace }
  if game.pose.gumdrop_near(spot, gumdrop_core) is not none or is_on_mark(spot) { return none }
  game.pose.bar_near(game.bracing.braces, spot, brace_reach)
}

fn tag_at(spot: Spot) -> Bar? {
  if game.pose.gumdrop_near(spot, gumdrop_radius) is not none { return none }
  centers = game.wasted.map(brace => tag_spot(brace, game.bracing.house, game.pose))
  box_near(centers, spot, tag_reach).map(at => game.wasted[at])
}

fn is_on_mark(spot: Spot) -> Bool {
  if game.marked_loose.is_empty() { return false }
  reach = mark_reach * if Window.matches_media("(max-width: 36rem)") { phone_scale } else { 1.0 }
  game.marked_loose.any(joint => {
    offset = spot - game.pose.spots[joint]
    offset.x.abs() <= reach.x and 0.0 <= offset.y <= reach.y
  })
}
