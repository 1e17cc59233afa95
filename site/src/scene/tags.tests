import ../rules/houses { houses }
import ../rules/referee { Referee }

test "every brace that's allowed has a place for its tag that's off the windows" {
  house = houses[each(0..houses.size)]
  for brace in (Referee { house }).legal_braces() {
    spot = tag_spot(brace, house, Pose.at_rest(house.joints))
    expect house.windows.all(window => misses(spot, window))
  }
}
