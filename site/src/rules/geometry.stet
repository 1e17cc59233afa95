// Plane geometry in whole millimeters, so that no answer depends on rounding. As in SVG, y grows
// downward.
import ./contact { are_crossing, enters_box, enters_disc }
import ./proofs/boxes
import ./proofs/crossings
import ./proofs/discs

pub const board_width = 800
pub const board_height = 640

pub type Millimeters = Int where 0 <= it <= board_width

pub data Point { x: Millimeters, y: Millimeters }
pub data Segment { start: Point, end: Point }

pub fn Point.distance_squared(self, other: Point) -> Int {
  (@x - other.x) * (@x - other.x) + (@y - other.y) * (@y - other.y)
}

pub fn Segment.length_squared(self) -> Int { @start.distance_squared(@end) }

// The sign tells which side of the segment's line a point is on, and is 0 on the line itself.
fn Segment.side(self, x: Int, y: Int) -> Int {
  (@end.x - @start.x) * (y - @start.y) - (@end.y - @start.y) * (x - @start.x)
}

fn Segment.separates_ends_of(self, other: Segment) -> Bool {
  first = @side(other.start.x, other.start.y)
  second = @side(other.end.x, other.end.y)
  (first < 0 and second > 0) or (first > 0 and second < 0)
}

// Two segments that only meet at an end don't cross.
pub fn Segment.crosses(self, other: Segment) -> Bool {
  claim result == are_crossing(self, other)

  proof crossings.opposite_sides_decide(self, other)
  @separates_ends_of(other) and other.separates_ends_of(self)
}

pub fn Segment.touches_disc(self, center: Point, radius: Millimeters) -> Bool {
  claim result == enters_disc(self, center, radius)

  proof discs.the_nearest_place_decides(self, center, radius)
  reach = radius * radius
  along = (center.x - @start.x) * (@end.x - @start.x) + (center.y - @start.y) * (@end.y - @start.y)
  if along <= 0 { return center.distance_squared(@start) <= reach }
  if along >= @length_squared() { return center.distance_squared(@end) <= reach }
  across = @side(center.x, center.y)
  across * across <= reach * @length_squared()
}

// The box is upright. A segment misses it just if there's a gap between them across, down, or at
// right angles to the segment.
pub fn Segment.touches_box(
  self,
  center: Point,
  half_width: Millimeters,
  half_height: Millimeters,
) -> Bool {
  claim result == enters_box(self, center, half_width, half_height)

  proof boxes.three_gaps_decide(self, center, half_width, half_height)
  (run, rise) = ((@end.x - @start.x).abs(), (@end.y - @start.y).abs())
  (@start.x + @end.x - 2 * center.x).abs() <= run + 2 * half_width
    and (@start.y + @end.y - 2 * center.y).abs() <= rise + 2 * half_height
    and @side(center.x, center.y).abs() <= half_width * rise + half_height * run
}
