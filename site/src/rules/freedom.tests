import ./geometry { Millimeters, Point }

fn loose(x: Millimeters, y: Millimeters) -> Joint { Joint { at: Point { x, y } } }
fn stuck(x: Millimeters, y: Millimeters) -> Joint { Joint { at: Point { x, y }, is_stuck: true } }

// Two posts and a beam.
fn doorway() -> Freedom {
  Freedom([stuck(0, 100), stuck(100, 100), loose(0, 0), loose(100, 0)])
    .with_bars([Bar(0, 2), Bar(1, 3), Bar(2, 3)])
}

test "a doorway sways one way, until it has a diagonal" {
  expect doorway().count() == 1
  expect [0, 1, 2, 3].map(joint => doorway().can_move(joint)) == [false, false, true, true]
  expect not doorway().holds(Bar(0, 3))

  braced = doorway().with_bar(Bar(0, 3))
  expect braced.count() == 0 and not braced.can_move(2)
  expect braced.holds(Bar(1, 2))
}

test "a bar between two stuck joints changes nothing" {
  expect doorway().holds(Bar(0, 1))
  expect doorway().with_bar(Bar(0, 1)).count() == 1
}

test "a triangle that isn't stuck down can slide two ways and spin" {
  corners = [loose(0, 0), loose(50, 0), loose(0, 70)]
  expect Freedom(corners).with_bars([Bar(0, 1), Bar(1, 2), Bar(0, 2)]).count() == 3
}

test "two bars in a straight line can start to bend, but not if they're a millimeter out" {
  bars = [Bar(0, 2), Bar(1, 2)]
  expect Freedom([stuck(0, 0), stuck(800, 600), loose(400, 300)]).with_bars(bars).count() == 1
  expect Freedom([stuck(0, 0), stuck(800, 600), loose(400, 301)]).with_bars(bars).count() == 0
}

expect Freedom([]).count() == 0

// A small grid makes ties likely: joints in line, parallel bars, and two joints in one place.
type Spot = Int where 0 <= it <= 3
type End = Int where 0 <= it <= 4

// The textbook way: the rank of the whole rigidity matrix, by floats, which such small numbers
// allow.
fn textbook_count(joints: [Joint], bars: [Bar]) -> Int {
  var rows = List<List<F64>>()
  for bar in bars {
    var row = List.filled(2 * joints.size, 0.0)
    for (near, far) in [(bar.from, bar.to), (bar.to, bar.from)] {
      if joints[near].is_stuck { continue }
      row[2 * near] = F64(joints[near].at.x - joints[far].at.x)
      row[2 * near + 1] = F64(joints[near].at.y - joints[far].at.y)
    }

    for earlier in rows {
      overlap = List.filled_by(row.size, at => row[at] * earlier[at]).sum()
      for at in 0..row.size { row[at] -= overlap * earlier[at] }
    }

    length = row.sum(part => part * part).sqrt()
    if length > 1e-9 { rows.push(row.map(part => part / length)) }
  }

  2 * joints.count(joint => not joint.is_stuck) - rows.size
}

test "the count matches the textbook's" (spots: [(Spot, Spot, Bool); 5], ends: List<(End, End)>) {
  joints = spots.map(((x, y, is_stuck)) => Joint { at: Point { x, y }, is_stuck })
  bars = ends.map(((one, other)) => Bar(one, other))
  expect Freedom(joints).with_bars(bars).count() == textbook_count(joints, bars)
}
