// Where a house's gumdrops are on the screen just now, which is home unless it's wobbling.
import vectors { Vec2, vec2 }
import ../rules/frame { Bar, Joint }
import ../rules/geometry { Point }

pub type Spot = Vec2<F64>

pub fn spot_of(point: Point) -> Spot { vec2(F64(point.x), F64(point.y)) }

pub data Pose { homes: List<Spot>, spots: List<Spot> }

pub fn Pose.at_rest(joints: [Joint]) -> Pose {
  homes = joints.map(joint => spot_of(joint.at))
  Pose { homes, spots: homes }
}

// How far from home the furthest gumdrop is.
pub fn Pose.sag(self) -> F64 {
  var furthest = 0.0
  for joint, spot in @spots { furthest = max(furthest, (spot - @homes[joint]).length()) }
  furthest
}

// These corners, as an SVG polygon's points.
pub fn Pose.outline(self, corners: [Size]) -> Text {
  corners.map(corner => coordinates(@spots[corner])).join(" ")
}

pub fn Pose.line(self, bar: Bar) -> Text { @outline([bar.from, bar.to]) }

pub fn coordinates(spot: Spot) -> Text { "{spot.x.to_fixed(1)},{spot.y.to_fixed(1)}" }

// Whether these corners are round the spot when they're at home. A ray from a spot that's inside
// crosses an odd number of sides.
pub fn Pose.surrounds(self, corners: [Size], spot: Spot) -> Bool {
  var is_inside = false
  for at, corner in corners {
    (start, end) = (@homes[corner] - spot, @homes[corners[(at + 1) % corners.size]] - spot)
    if (start.y > 0.0) != (end.y > 0.0) and (start.cross(end) > 0.0) == (end.y > 0.0) {
      is_inside = not is_inside
    }
  }

  is_inside
}

// Where a spot on a panel has been carried to, and what has become of one step across and one down.
pub data Warp { origin: Spot, across: Spot, down: Spot }

// The six numbers of an SVG matrix.
pub fn Warp.matrix(self) -> Text {
  [@across, @down, @origin].map(part => "{part.x.to_fixed(3)} {part.y.to_fixed(3)}").join(" ")
}

// Fits a warp to the panel's corners by least squares, where the nearest corners count for most.
pub fn Pose.warp(self, corners: [Size], anchor: Spot) -> Warp {
  weights = corners.map(corner => (@homes[corner] - anchor).length_squared().pow(-2.0))
  home_center = center_of(@homes, corners, weights)
  center = center_of(@spots, corners, weights)
  var spread_x = vec2(0.0, 0.0), spread_y = vec2(0.0, 0.0)
  var moved_x = vec2(0.0, 0.0), moved_y = vec2(0.0, 0.0)
  for at, corner in corners {
    (home, spot) = (@homes[corner] - home_center, @spots[corner] - center)
    spread_x += home * home.x * weights[at]
    spread_y += home * home.y * weights[at]
    moved_x += spot * home.x * weights[at]
    moved_y += spot * home.y * weights[at]
  }

  determinant = spread_x.cross(spread_y)
  across = (moved_x * spread_y.y - moved_y * spread_x.y) / determinant
  down = (moved_y * spread_x.x - moved_x * spread_x.y) / determinant
  offset = anchor - home_center
  Warp { origin: center + across * offset.x + down * offset.y, across, down }
}

fn center_of(spots: [Spot], corners: [Size], weights: [F64]) -> Spot {
  var total = vec2(0.0, 0.0)
  for at, corner in corners { total += spots[corner] * weights[at] }
  total / weights.sum()
}

pub fn Pose.gumdrop_near(self, spot: Spot, reach: F64) -> Size? {
  nearest(@spots.map(gumdrop => (gumdrop - spot).length()), reach)
}

pub fn Pose.bar_near(self, bars: [Bar], spot: Spot, reach: F64) -> Bar? {
  nearest(bars.map(bar => @distance_to(bar, spot)), reach).map(at => bars[at])
}

// Each center has a box round it, which reaches this far across and down.
pub fn box_near(centers: [Spot], spot: Spot, reach: Spot) -> Size? {
  shares_of_reach = centers.map(center => {
    offset = spot - center
    max(offset.x.abs() / reach.x, offset.y.abs() / reach.y)
  })

  nearest(shares_of_reach, 1.0)
}

fn Pose.distance_to(self, bar: Bar, spot: Spot) -> F64 {
  (offset, span) = (spot - @spots[bar.from], @spots[bar.to] - @spots[bar.from])
  (offset - span * (offset.dot(span) / span.length_squared()).clamp(0.0, 1.0)).length()
}

fn nearest(distances: [F64], reach: F64) -> Size? {
  distances.find_where(distance => distance <= reach and distances.all(other => distance <= other))
}
