// Drops the second half of a double click or tap, if the first half has asked for that. Anything
// may be under the pointer by then, so it's caught on its way down to the page.
import browser
import vectors { Vec2, vec2 }

const longest_gap = 500ms

// In the window's pixels, since the first click may scroll the page.
const furthest_slip = 24.0

data Click { at: Vec2<F64>, time: MonotonicTime }

var first: Click? = none
var is_dropping = false

pub fn count_once(event: PointerEvent) {
  @first = Click { at: vec2(event.client_x, event.client_y), time: Clock.monotonic() }
}

// A key's click has no count, and no place.
pub fn count_click_once(click: PointerEvent) {
  if click.click_count > 0 { count_once(click) }
}

task drop_second_clicks {
  document.on_pointerdown(event => {
    @is_dropping = @first.take() is some(click)
      and Clock.monotonic() - click.time < longest_gap
      and (vec2(event.client_x, event.client_y) - click.at).length() <= furthest_slip
    if @is_dropping { event.stop_propagation() }
  }, capture: true)

  // This would move the focus, or select a word.
  document.on_mousedown(event => if @is_dropping { event.prevent_default() }, capture: true)

  // A key's click has no count.
  document.on_click(event => {
    if @is_dropping and event.detail > 0 { event.stop_propagation() }
    @is_dropping = false
  }, capture: true)

  await until false
}
