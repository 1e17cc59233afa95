// Why a segment enters an upright box unless there's a gap between them in one of three directions.
import ../contact { Place, enters_box }
import ../geometry { Point, Segment }

// On one axis, the segment goes from `start` to `start + step`, and the box from `-half` to `half`.
pub spec data Axis { start: Int, step: Int, half: Int }

pub proof fn three_gaps_decide(segment: Segment, center: Point, half_width: Int, half_height: Int) {
  require half_width >= 0, half_height >= 0

  spec x = Axis {
    start: segment.start.x - center.x,
    step: segment.end.x - segment.start.x,
    half: half_width,
  }

  spec y = Axis {
    start: segment.start.y - center.y,
    step: segment.end.y - segment.start.y,
    half: half_height,
  }

  claim enters_box(segment, center, half_width, half_height) == has_no_gap(x.forward(), y.forward())

  prove every place: Place {
    if place.is_on_segment() and place.is_in_box(segment, center, half_width, half_height) {
      has_no_gap(x.forward(), y.forward())
    }
  } by {
    a_place_inside_leaves_no_gap(x.forward(), y.forward(), place)
  }

  if has_no_gap(x.forward(), y.forward()) {
    spec entry = way_in(x.forward(), y.forward())
    the_way_in_is_inside(x.forward(), y.forward())
    prove entry.is_in_box(segment, center, half_width, half_height)
  }
}

// Mirrors the axis if the segment goes backward on it.
pub spec fn Axis.forward(self) -> Axis {
  if @step < 0 { Axis { start: -@start, step: -@step, half: @half } } else { self }
}

spec fn Axis.overlaps(self) -> Bool { @start <= @half and @start + @step >= -@half }

spec fn Axis.has(self, place: Place) -> Bool {
  -@half * place.whole <= @start * place.whole + @step * place.part <= @half * place.whole
}

pub spec fn has_no_gap(x: Axis, y: Axis) -> Bool {
  reach = x.half * y.step + y.half * x.step
  x.overlaps() and y.overlaps() and -reach <= x.start * y.step - y.start * x.step <= reach
}

// Where the segment reaches the box's near side on this axis.
spec fn Axis.edge(self) -> Place { Place { part: -@half - @start, whole: @step } }

spec fn Axis.is_reached_after(self, other: Axis) -> Bool {
  @edge().part > 0 and @edge().part * other.step >= other.edge().part * @step
}

spec fn way_in(x: Axis, y: Axis) -> Place {
  if x.is_reached_after(y) { return x.edge() }
  if y.is_reached_after(x) { y.edge() } else { Place { part: 0, whole: 1 } }
}

proof fn the_way_in_is_inside(x: Axis, y: Axis) {
  require x.step >= 0, y.step >= 0, x.half >= 0, y.half >= 0, has_no_gap(x, y)
  claim way_in(x, y).is_on_segment() and x.has(way_in(x, y)) and y.has(way_in(x, y))
}

proof fn a_place_inside_leaves_no_gap(x: Axis, y: Axis, place: Place) {
  require x.step >= 0, y.step >= 0, place.is_on_segment(), x.has(place), y.has(place)
  claim has_no_gap(x, y)
}
