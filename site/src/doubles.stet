// Drops the second half of a double click or tap, if the first half has asked for that. Anything
// may be under the pointer by then, so it's caught on its way down to the page.
import browser
import vectors { Vec2, vec2 }
import ./presses

const longest_gap = 500ms

// In the window's pixels, since the first click may scroll the page.
const furthest_slip = 24.0

data Click { release: MouseEvent, time: MonotonicTime }

type Double = not_expected | expected(first: Click) | being_dropped

var double = Double.not_expected

// Asks for that, if the press that's being handled is a click or a tap.
pub fn count_once() {
  if presses.latest is :by_pointer(release) {
    @double = :expected(Click { release, time: Clock.monotonic() })
  }
}

// Opens or closes a dialog, which counts once either way.
pub fn set_open(edit is_open: Bool, to: Bool) {
  count_once()
  is_open = to
}

// A press begins with its pointerdown and ends with its click. presses.stet lists all its events.
task drop_second_clicks {
  document.on_pointerdown(event => begin_press(event), capture: true)
  document.on_mousedown(event => keep_focus(event), capture: true)
  document.on_click(event => end_press(event), capture: true)
  await until false
}

fn begin_press(down: MouseEvent) {
  is_second_half = @double is :expected(first)
    and time_of(down) - first.time < longest_gap
    and (place_of(down) - place_of(first.release)).length() <= furthest_slip
  @double = if is_second_half { :being_dropped } else { :not_expected }
  if is_second_half { down.stop_propagation() }
}

// Left to itself, the browser would move the focus, or select a word.
fn keep_focus(down: MouseEvent) {
  if @double is :being_dropped { down.prevent_default() }
}

fn end_press(click: MouseEvent) {
  if @double is not :being_dropped { return }
  @double = :not_expected

  // A key or a screen reader always counts.
  if not presses.is_pointer_click(click) { return }
  click.stop_propagation()

  // Left to itself, the browser would choose a size, or send the oven's form.
  click.prevent_default()
}

// A page that's baking a house hears of a press late. Stamps aren't on the Clock, so the delay is
// measured against a new event's.
fn time_of(press: Event) -> MonotonicTime {
  delay_ms = (Event("now").time_stamp - press.time_stamp).to_int() else panic("a stamp is finite")
  Clock.monotonic() - Duration.from_ms(delay_ms)
}

fn place_of(event: MouseEvent) -> Vec2<F64> { vec2(event.client_x, event.client_y) }
