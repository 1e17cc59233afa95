// Drops the second half of a double click or tap, if the first half has asked for that. Anything
// may be under the pointer by then, so it's caught on its way down to the page.
import browser
import vectors { Vec2, vec2 }

const longest_gap = 500ms

// In the window's pixels, since the first click may scroll the page.
const furthest_slip = 24.0

data Click { release: MouseEvent, time: MonotonicTime }

// The end of the latest press, or none if a key or a screen reader made it.
var release: MouseEvent? = none

var first: Click? = none
var is_dropping = false

// Asks for that, if the press that's being handled is a click or a tap.
pub fn count_once() {
  if @release is some(release) { @first = Click { release, time: Clock.monotonic() } }
}

task drop_second_clicks {
  document.on_pointerdown(event => {
    @is_dropping = @first.take() is some(click)
      and time_of(event) - click.time < longest_gap
      and (place_of(event) - place_of(click.release)).length() <= furthest_slip
    if @is_dropping { event.stop_propagation() }
  }, capture: true)

  // This would move the focus, or select a word.
  document.on_mousedown(event => if @is_dropping { event.prevent_default() }, capture: true)

  document.on_pointerup(event => @release = event, capture: true)

  // A screen reader's press mimics a mouse's, but its mouseup has no count. Nor has a key's click.
  document.on_mouseup(event => if event.detail == 0 { always_count() }, capture: true)
  document.on_click(event => {
    if event.detail == 0 { always_count() }
    if not replace(edit @is_dropping, false) { return }
    event.stop_propagation()

    // This would choose a size, or send the oven's form.
    event.prevent_default()
  }, capture: true)

  // Escape closes a dialog with no click at all.
  document.on_keydown(_ => @release = none, capture: true)

  await until false
}

fn always_count() { (@release, @is_dropping) = (none, false) }

// A page that's baking a house hears of a press late. Stamps aren't on the Clock, so the delay is
// measured against a new event's.
fn time_of(press: Event) -> MonotonicTime {
  delay_ms = (Event("now").time_stamp - press.time_stamp).to_int() else panic("a stamp is finite")
  Clock.monotonic() - Duration.from_ms(delay_ms)
}

fn place_of(event: MouseEvent) -> Vec2<F64> { vec2(event.client_x, event.client_y) }
