// What it means for a segment to run into something: some place along it is in that thing. None of
// this runs. The claims in geometry.stet hold its shortcuts to it.
import ./geometry { Point, Segment }

// The place that's `part / whole` of the way along a segment.
pub spec data Place { part: Int, whole: Int }

pub spec fn Place.is_on_segment(self) -> Bool { @whole > 0 and 0 <= @part <= @whole }

pub spec fn Place.is_between_ends(self) -> Bool { 0 < @part < @whole }

// How far this place is past `mark` on one axis, times `whole`.
pub spec fn Place.past(self, mark: Int, start: Int, end: Int) -> Int {
  (start - mark) * @whole + (end - start) * @part
}

pub spec fn Place.is_in_disc(self, segment: Segment, center: Point, radius: Int) -> Bool {
  across = @past(center.x, segment.start.x, segment.end.x)
  down = @past(center.y, segment.start.y, segment.end.y)
  across * across + down * down <= radius * radius * @whole * @whole
}

pub spec fn Place.is_in_box(
  self,
  segment: Segment,
  center: Point,
  half_width: Int,
  half_height: Int,
) -> Bool {
  -half_width * @whole <= @past(center.x, segment.start.x, segment.end.x) <= half_width * @whole
    and -half_height * @whole
      <= @past(center.y, segment.start.y, segment.end.y)
      <= half_height * @whole
}

pub spec fn enters_disc(segment: Segment, center: Point, radius: Int) -> Bool {
  any place: Place {
    place.is_on_segment() and place.is_in_disc(segment, center, radius)
  }
}

pub spec fn enters_box(segment: Segment, center: Point, half_width: Int, half_height: Int) -> Bool {
  any place: Place {
    place.is_on_segment() and place.is_in_box(segment, center, half_width, half_height)
  }
}

// One spot, as a place on each of two segments.
pub spec data Crossing { on_one: Place, on_other: Place }

pub spec fn Crossing.joins(self, one: Segment, other: Segment) -> Bool {
  @on_one.is_between_ends()
    and @on_other.is_between_ends()
    and @on_one.whole == @on_other.whole
    and @on_one.past(0, one.start.x, one.end.x) == @on_other.past(0, other.start.x, other.end.x)
    and @on_one.past(0, one.start.y, one.end.y) == @on_other.past(0, other.start.y, other.end.y)
    and not are_parallel(one, other)
}

spec fn are_parallel(one: Segment, other: Segment) -> Bool {
  (one.end.x - one.start.x) * (other.end.y - other.start.y)
    == (one.end.y - one.start.y) * (other.end.x - other.start.x)
}

pub spec fn are_crossing(one: Segment, other: Segment) -> Bool {
  any crossing: Crossing { crossing.joins(one, other) }
}
