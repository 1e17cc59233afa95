// Why two segments cross just if each has its ends on opposite sides of the other.
import ../contact { Crossing, Place, are_crossing }
import ../geometry { Point, Segment }

pub proof fn opposite_sides_decide(one: Segment, other: Segment) {
  claim are_crossing(one, other) == (straddles(one, other) and straddles(other, one))

  prove every crossing: Crossing {
    if crossing.joins(one, other) { straddles(one, other) and straddles(other, one) }
  } by {
    a_crossing_parts_the_ends(one, other, crossing.on_one, crossing.on_other)
    a_crossing_parts_the_ends(other, one, crossing.on_other, crossing.on_one)
  }

  if straddles(one, other) and straddles(other, one) {
    prove Crossing { on_one: meeting(one, other), on_other: meeting(other, one) }.joins(one, other)
  }
}

spec fn side(point: Point, line: Segment) -> Int {
  (line.end.x - line.start.x) * (point.y - line.start.y)
    - (line.end.y - line.start.y) * (point.x - line.start.x)
}

spec fn are_opposite(first: Int, second: Int) -> Bool { first < 0 < second or second < 0 < first }

pub spec fn straddles(segment: Segment, line: Segment) -> Bool {
  are_opposite(side(segment.start, line), side(segment.end, line))
}

// Where a segment meets a line that it straddles.
spec fn meeting(segment: Segment, line: Segment) -> Place {
  (start, end) = (side(segment.start, line), side(segment.end, line))
  if start > 0 {
    Place { part: start, whole: start - end }
  } else {
    Place { part: -start, whole: end - start }
  }
}

proof fn a_crossing_parts_the_ends(segment: Segment, line: Segment, place: Place, on_line: Place) {
  require Crossing { on_one: place, on_other: on_line }.joins(segment, line)
  claim straddles(segment, line)

  spec start = side(segment.start, line)
  spec end = side(segment.end, line)
  prove place.past(0, start, end) == 0
}
