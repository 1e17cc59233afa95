// Where a wasted brace's "eat me" tag goes.
import vectors { vec2 }
import ../rules/frame { Bar }
import ../rules/house { House, Opening }
import ./panels { window_margin }
import ./pose { Pose, Spot, spot_of }

// How far a tag reaches across and down on a phone, where it's largest. Its ends are round.
pub const tag_reach: Spot = vec2(42.0, 18.0)

const shares = [0.5, 0.45, 0.55, 0.4, 0.6, 0.35, 0.65, 0.3, 0.7, 0.25, 0.75]

// It's as near to the middle of its brace as it can be without covering a window.
pub fn tag_spot(brace: Bar, house: House, pose: Pose) -> Spot {
  (start, end) = (pose.homes[brace.from], pose.homes[brace.to])
  clear =
    shares.first_where(share => house.windows.all(window => misses(start.mix(end, share), window)))
  pose.spots[brace.from].mix(pose.spots[brace.to], clear else 0.5)
}

fn misses(tag: Spot, window: Opening) -> Bool {
  glass = vec2(F64(window.half_width - window_margin), F64(window.half_height - window_margin))
  (corner, radius) = if window.shape == :round { (vec2(0.0, 0.0), glass.x) } else { (glass, 0.0) }
  gap = (tag - spot_of(window.center)).abs() - corner - vec2(tag_reach.x - tag_reach.y, 0.0)
  gap.max(vec2(0.0, 0.0)).length() > radius + tag_reach.y
}
