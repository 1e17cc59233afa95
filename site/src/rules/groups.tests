import ./bracing { Bracing }
import ./house { bars_named, name_of }
import ./samples { cottage, cottage_with, sample_houses }

fn groups_with(braces: Str) -> List<Text> {
  rigid_groups(cottage_with(braces).freedom).map(group => {
    names = group.bars.map(name_of).sorted().join(" ")
    if group.is_set { "set: {names}" } else { names }
  })
}

test "two sticks in a straight line are a group only if they turn together" {
  expect groups_with("") == ["DE EF"]

  loose_beam = Freedom(cottage().joints).with_bars(bars_named("AD BE DE EF"))
  expect rigid_groups(loose_beam).is_empty()
}

test "two groups that share only a gumdrop are kept apart" {
  hinged = Freedom(cottage().joints).with_bars(bars_named("DG GH DH EF FH EH"))
  expect rigid_groups(hinged).map(group => group.bars.size) == [3, 3]
}

// The three posts stay parallel, so the beam EF stays level with DE, and belongs to the group.
test "a braced room is one group, even while it sways" {
  expect groups_with("DH") == ["DE DG DH EF EH GH"]
}

test "a room that's set holds its neighbor too" {
  expect groups_with("AE") == ["set: AD AE BE CF DE EF"]
}

test "groups join up" {
  expect groups_with("FH") == ["DE DG EF EH FH GH"]
  expect groups_with("FH DH") == ["DE DG DH EF EH FH GH"]
  expect groups_with("FH AE") == ["set: AD AE BE CF DE DG EF EH FH GH"]
}

test "two bars share a group just if no distance between their ends can change" (
  number: u8,
  ends: List<(u8, u8)>,
  pick: u8,
) {
  set_time_limit(120s)
  house = sample_houses[number % sample_houses.size]
  size = house.joints.size
  braces = ends.map(((one, other)) => Bar(one % size, other % size))
  freedom = Bracing.with_braces(house, braces).freedom
  picked = freedom.bars[pick % freedom.bars.size]
  group = rigid_groups(freedom).first_where(group => group.bars.has(picked))?.bars else [picked]
  for bar in freedom.bars {
    spans = [bar.from, bar.to].flat_map(end => [Bar(picked.from, end), Bar(picked.to, end)])
    expect group.has(bar) == spans.all(span => freedom.holds(span))
  }
}
