// The sprinkles that fall on a house that stands.
import ../rules/geometry { board_width }

pub view Sprinkles(count: Int) {
  for sprinkle in 0..count {
    <rect
      class="sprinkle"
      x={sprinkle * 331 % board_width}
      y="-24"
      width="6"
      height="17"
      rx="3"
      fill="hsl({sprinkle * 67 % 360} 95% 72%)"
      style.animation-delay="{sprinkle * sprinkle * 37 % 1500}ms"
      style.animation-duration="{1900 + sprinkle * 211 % 1300}ms"
    />
  }
}
