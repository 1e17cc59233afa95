// What the rules say of the brace that's being aimed. The board and the line both show this.
import ../game
import ../rules/frame { Bar }
import ../rules/piping { Refusal }
import ./touch

// Judging a swap works the motions out again, so all that's below follows just these two, and not
// each frame or each move of the pointer.
pub live anchor = touch.hand.anchor
pub live brace = touch.hand.planned()

pub live refusal: Refusal? = if @brace is some(brace) { game.bracing.refusal(brace) } else { none }

// The icing that it would take the place of, if it isn't refused.
pub live crossed: List<Bar> = if @brace is some(brace) {
  game.bracing.crossed_by(brace)
} else {
  []
}

// Whether a brace from the anchor can end on each gumdrop.
pub live reachable: List<Bool> = List.filled_by(
  game.bracing.house.joints.size,
  joint => @anchor is some(start) and game.bracing.refusal(Bar(start, joint)) is none,
)
