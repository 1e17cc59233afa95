// Turns presses, drags and taps into moves. A brace is piped by dragging from one gumdrop to
// another, or by tapping one and then the other. It's nibbled by tapping it.
import ../rules/frame { Bar }

pub type Thing = gumdrop(Size) | brace(Bar) | nothing
pub type Move = pipe(Bar) | nibble(Bar)

pub type Hand {
  // The gumdrop where the next brace starts.
  pub readonly anchor: Size? = none,
  pub readonly over: Thing = :nothing,
  pressed: Thing = :nothing,
  is_anchor_new: Bool = false,
}

pub fn Hand.new() -> Hand { Hand {} }

// The brace that letting go here would pipe.
pub fn Hand.planned(self) -> Bar? {
  anchor = try @anchor
  :gumdrop(end) = @over else return none
  if end == anchor { none } else { Bar(anchor, end) }
}

pub fn Hand.press(edit self, thing: Thing) {
  @over = thing
  @is_anchor_new = @anchor is none
  @pressed = thing
  if @is_anchor_new and thing is :gumdrop(joint) { @anchor = joint }
}

// A drag always starts its brace where it began, whatever was tapped before.
pub fn Hand.move_to(edit self, thing: Thing) {
  @over = thing
  if thing != @pressed and @pressed is :gumdrop(joint) { @anchor = joint }
}

pub fn Hand.release(edit self) -> Move? {
  before = replace(edit self, Hand {})
  if before.planned() is some(brace) { return :pipe(brace) }
  if before.over != before.pressed { return none }
  match before.over {
    :brace(brace) if before.anchor is none => return :nibble(brace)
    :gumdrop(joint) if before.is_anchor_new => self = Hand { anchor: joint, over: before.over }
    else => {}
  }

  none
}
