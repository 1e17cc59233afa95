// Tells a pointer's press from a key's or a screen reader's. They come as these events, in order:
//
//   a mouse           pointerdown, mousedown, pointerup, mouseup, click
//   a finger          pointerdown, pointerup, mousedown, mouseup, click
//   a screen reader   the same as a mouse, but its mouseup has no count of clicks
//   a key             keydown, and then on a <button> a click that has no count
//
// On the board, a screen reader's events all come at the window's very corner.
import browser

pub type Press = by_pointer(release: MouseEvent) | by_screen_reader | by_key

// The press that ended last. The listeners capture, so this is known before any handler runs.
pub var latest = Press.by_key

task follow_presses {
  document.on_pointerup(event => @latest = :by_pointer(event), capture: true)
  document.on_mouseup(
    event => if not has_count(event.detail) { @latest = :by_screen_reader },
    capture: true,
  )
  document.on_click(event => if not has_count(event.detail) { @latest = :by_key }, capture: true)

  // Escape closes a dialog with no click at all.
  document.on_keydown(_ => @latest = :by_key, capture: true)

  await until false
}

pub fn is_pointer_click(click: MouseEvent) -> Bool {
  has_count(click.detail) and @latest is not :by_screen_reader
}

// The board acts as a pointer goes down, which is before any count has come. So it goes by the
// place, since it's never at that corner.
pub fn is_pointer_on_board(event: PointerEvent) -> Bool {
  event.client_x != 0.0 or event.client_y != 0.0
}

pub fn is_pointer_click_on_board(click: PointerEvent) -> Bool {
  has_count(click.click_count) and is_pointer_on_board(click)
}

fn has_count(clicks: Int) -> Bool { clicks != 0 }
