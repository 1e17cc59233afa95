import ../rules/groups { rigid_groups }
import ../rules/houses { houses }
import ../rules/samples { random_bracings }

// There are only so many colors, so a house with too many groups would have to use one twice.
test "two sticks share a tint just if they can only move as one piece" {
  set_time_limit(120s)
  house = houses[each(0..houses.size)]
  for bracing in random_bracings(house, 20) {
    tints = Tints(rigid_groups(bracing.freedom), false)
    for at, one in house.sticks {
      tint = tints.of_bar(one)
      for other in house.sticks[..at] {
        spans = [other.from, other.to].flat_map(end => [Bar(one.from, end), Bar(one.to, end)])
        is_one_piece = spans.all(span => bracing.freedom.holds(span))
        expect (tint != :bare and tints.of_bar(other) == tint) == is_one_piece
      }
    }
  }
}
