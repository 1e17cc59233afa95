type Small = Int where 0 <= it <= 8

fn segment(x1: Millimeters, y1: Millimeters, x2: Millimeters, y2: Millimeters) -> Segment {
  Segment { start: Point { x: x1, y: y1 }, end: Point { x: x2, y: y2 } }
}

test "segments cross only in their middles" {
  diagonal = segment(0, 0, 10, 10)
  expect diagonal.crosses(segment(0, 10, 10, 0))
  expect not diagonal.crosses(segment(10, 10, 20, 0))
  expect not diagonal.crosses(segment(0, 10, 4, 6))
  expect not segment(0, 10, 4, 6).crosses(diagonal)
  expect not diagonal.crosses(segment(1, 0, 11, 10))
}

test "a segment touches a disc beside it or at either end, but not one further along its line" {
  level = segment(20, 20, 60, 20)
  expect level.touches_disc(Point { x: 40, y: 25 }, 5)
  expect not level.touches_disc(Point { x: 40, y: 26 }, 5)
  expect level.touches_disc(Point { x: 63, y: 24 }, 5)
  expect level.touches_disc(Point { x: 17, y: 16 }, 5)
  expect not level.touches_disc(Point { x: 66, y: 20 }, 5)
  expect not level.touches_disc(Point { x: 14, y: 20 }, 5)
}

// Every number up to 8 divides 840, so the walk lands on each place where the segment meets an
// edge.
test "a segment touches a box just if a walk along it steps inside" (
  ends: [Small; 4],
  box: [Small; 4],
) {
  steps = 840
  [x1, y1, x2, y2] = ends
  [x, y, half_width, half_height] = box
  is_entered = any step in 0..=steps {
    ((x1 - x) * steps + (x2 - x1) * step).abs() <= half_width * steps
      and ((y1 - y) * steps + (y2 - y1) * step).abs() <= half_height * steps
  }

  expect segment(x1, y1, x2, y2).touches_box(Point { x, y }, half_width, half_height) == is_entered
}
