// Finds the groups of bars that can only move as one piece.
import ./frame { Bar }
import ./freedom { Freedom }

// A group that's set can't move at all. Any other is rigid in itself, but can still swing or slide.
pub data Group { bars: List<Bar>, is_set: Bool }

// The set group comes first, if there is one. A bar that swings by itself isn't in any group.
pub fn rigid_groups(freedom: Freedom) -> List<Group> {
  var groups = List<Group>()
  var moving = freedom.bars.filter(bar => freedom.can_move(bar.from) or freedom.can_move(bar.to))
  set = freedom.bars.filter(bar => not moving.has(bar))
  if not set.is_empty() { groups.push(Group { bars: set, is_set: true }) }
  while not moving.is_empty() {
    bars = take_group(edit moving, freedom)
    if bars.size > 1 { groups.push(Group { bars, is_set: false }) }
  }

  groups
}

// Removes the first bar, along with every bar that's locked to it by way of others.
fn take_group(edit bars: List<Bar>, freedom: Freedom) -> List<Bar> {
  var group: List<Bar> = [bars.remove(0)], visited = 0
  while visited < group.size {
    locked = bars.filter(bar => are_locked(group[visited], bar, freedom))
    bars.retain(bar => not locked.has(bar))
    group.extend(locked)
    visited += 1
  }

  group
}

// Two bars that meet are locked if the angle between them can't change.
fn are_locked(one: Bar, other: Bar, freedom: Freedom) -> Bool {
  (other.ends_at(one.from) or other.ends_at(one.to)) and freedom.turn_together(one, other)
}
