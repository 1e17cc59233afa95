// Finds the groups of bars that can only move as one piece.
import ./frame { Bar }
import ./freedom { Freedom }
import ./motion { stays_put }

// A group that's set can't move at all. Any other is rigid in itself, but can still swing or slide.
pub data Group { bars: List<Bar>, is_set: Bool }

pub spec fn is_firm(bar: Bar, freedom: Freedom) -> Bool {
  stays_put(freedom.joints, freedom.bars, bar.from)
    and stays_put(freedom.joints, freedom.bars, bar.to)
}

// The set group comes first, if there is one. A bar that swings by itself isn't in any group.
pub fn rigid_groups(freedom: Freedom) -> List<Group> {
  // A bar is in a set group, and in no other kind, just if neither of its ends can move.
  claim every group in result {
    every bar in group.bars { group.is_set == is_firm(bar, freedom) }
  }

  claim every bar in freedom.bars {
    if is_firm(bar, freedom) { result.size > 0 and result[0].bars.has(bar) }
  }

  var groups = List<Group>()
  var moving = freedom.bars.filter(bar => freedom.can_move(bar.from) or freedom.can_move(bar.to))
  set = freedom.bars.filter(bar => not moving.has(bar))
  if not set.is_empty() { groups.push(Group { bars: set, is_set: true }) }
  while not moving.is_empty() {
    invariant every bar in moving { not is_firm(bar, freedom) }

    bars = take_group(edit moving, freedom)
    if bars.size > 1 { groups.push(Group { bars, is_set: false }) }
  }

  groups
}

// Removes the first bar, along with every bar that's locked to it by way of others.
fn take_group(edit bars: List<Bar>, freedom: Freedom) -> List<Bar> {
  claim every bar in result { (old bars).has(bar) }
  claim every bar in bars { (old bars).has(bar) }

  var group: List<Bar> = [bars.remove(0)], visited = 0
  while visited < group.size {
    invariant every bar in bars { (old bars).has(bar) }

    locked = bars.filter(bar => are_locked(group[visited], bar, freedom))
    bars.retain(bar => not locked.has(bar))
    group.extend(locked)
    visited += 1
  }

  group
}

// Two bars that meet are locked if the angle between them can't change.
fn are_locked(one: Bar, other: Bar, freedom: Freedom) -> Bool {
  (other.ends_at(one.from) or other.ends_at(one.to)) and freedom.turn_together(one, other)
}
