// Why one place along a segment, the nearest to a disc's center, settles whether it enters the
// disc.
import ../contact { Place, enters_disc }
import ../geometry { Point, Segment }

pub proof fn the_nearest_place_decides(segment: Segment, center: Point, radius: Int) {
  // From the center, the segment starts at (x, y), and ends at (x + run, y + rise).
  spec x = segment.start.x - center.x
  spec y = segment.start.y - center.y
  spec run = segment.end.x - segment.start.x
  spec rise = segment.end.y - segment.start.y
  claim enters_disc(segment, center, radius) == is_near(x, y, run, rise, radius * radius)

  prove every place: Place {
    if place.is_on_segment() and place.is_in_disc(segment, center, radius) {
      is_near(x, y, run, rise, radius * radius)
    }
  } by {
    no_place_is_nearer(x, y, run, rise, radius * radius, place.part, place.whole)
  }

  spec along = -(x * run + y * rise)
  spec length = squares(run, rise)
  if not is_near(x, y, run, rise, radius * radius) { return }
  if along <= 0 {
    prove Place { part: 0, whole: 1 }.is_in_disc(segment, center, radius)
  } else if along >= length {
    prove Place { part: 1, whole: 1 }.is_in_disc(segment, center, radius)
  } else {
    the_foot_is_in_reach(x, y, run, rise, radius * radius, along, length)
    prove Place { part: along, whole: length }.is_in_disc(segment, center, radius)
  }
}

spec fn squares(x: Int, y: Int) -> Int { x * x + y * y }

// The nearest place is the start, the end, or the foot of a perpendicular from the center.
pub spec fn is_near(x: Int, y: Int, run: Int, rise: Int, reach: Int) -> Bool {
  (along, across) = (-(x * run + y * rise), x * rise - y * run)
  if along <= 0 { return squares(x, y) <= reach }
  if along >= squares(run, rise) { return squares(x + run, y + rise) <= reach }
  across * across <= reach * squares(run, rise)
}

proof fn the_foot_is_in_reach(
  x: Int,
  y: Int,
  run: Int,
  rise: Int,
  reach: Int,
  part: Int,
  whole: Int,
) {
  spec across = x * rise - y * run

  require part == -(x * run + y * rise), whole == squares(run, rise), whole > 0
  require across * across <= reach * whole

  claim squares(x * whole + run * part, y * whole + rise * part) <= reach * whole * whole

  prove squares(x * whole + run * part, y * whole + rise * part) == across * across * whole
}

proof fn no_place_is_nearer(
  x: Int,
  y: Int,
  run: Int,
  rise: Int,
  reach: Int,
  part: Int,
  whole: Int,
) {
  spec distance = squares(x * whole + run * part, y * whole + rise * part)

  require whole > 0, 0 <= part <= whole, distance <= reach * whole * whole

  claim is_near(x, y, run, rise, reach)

  spec along = -(x * run + y * rise)
  spec length = squares(run, rise)
  if along <= 0 {
    // From its start, the segment only gets further from the center.
    heading_away(x, y, run, rise, reach, part, whole)
  } else if along >= length {
    // The same is true from its end, going backward.
    heading_away(x + run, y + rise, -run, -rise, reach, whole - part, whole)
  } else {
    spec across = x * rise - y * run
    spec past_foot = part * length - whole * along

    // This is Pythagoras' theorem, with its right angle at the foot.
    prove length * distance == whole * whole * across * across + past_foot * past_foot
    prove past_foot * past_foot >= 0
    prove length * distance <= length * (reach * whole * whole)
  }
}

proof fn heading_away(x: Int, y: Int, run: Int, rise: Int, reach: Int, part: Int, whole: Int) {
  require whole > 0, part >= 0, x * run + y * rise >= 0
  require squares(x * whole + run * part, y * whole + rise * part) <= reach * whole * whole
  claim squares(x, y) <= reach
}
