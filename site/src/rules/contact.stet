// What it means for a segment to run into something: some place along it is in that thing. None of
// this runs. The claims in geometry.stet hold its shortcuts to it.
import ./geometry { Point, Segment }

// The place that's `part / whole` of the way along a segment.
pub spec data Place { part: Int, whole: Int }

pub spec fn Place.is_on_segment(self) -> Bool { @whole > 0 and 0 <= @part <= @whole }

// How far this place is past `mark` on one axis, times `whole`.
pub spec fn Place.past(self, mark: Int, start: Int, end: Int) -> Int {
  (start - mark) * @whole + (end - start) * @part
}

pub spec fn Place.is_in_disc(self, segment: Segment, center: Point, radius: Int) -> Bool {
  across = @past(center.x, segment.start.x, segment.end.x)
  down = @past(center.y, segment.start.y, segment.end.y)
  across * across + down * down <= radius * radius * @whole * @whole
}

pub spec fn Place.is_in_box(
  self,
  segment: Segment,
  center: Point,
  half_width: Int,
  half_height: Int,
) -> Bool {
  -half_width * @whole <= @past(center.x, segment.start.x, segment.end.x) <= half_width * @whole
    and -half_height * @whole
      <= @past(center.y, segment.start.y, segment.end.y)
      <= half_height * @whole
}

pub spec fn enters_disc(segment: Segment, center: Point, radius: Int) -> Bool {
  any place: Place {
    place.is_on_segment() and place.is_in_disc(segment, center, radius)
  }
}

pub spec fn enters_box(segment: Segment, center: Point, half_width: Int, half_height: Int) -> Bool {
  any place: Place {
    place.is_on_segment() and place.is_in_box(segment, center, half_width, half_height)
  }
}
