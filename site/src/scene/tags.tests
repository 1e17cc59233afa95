import ../rules/houses { houses }
import ../rules/referee { Referee }

pub fn has_room_for_tags(house: House) -> Bool {
  (Referee { house: copy house }).legal_braces().all(brace => {
    spot = tag_spot(brace, house, Pose.at_rest(house.joints))
    house.windows.all(window => misses(spot, window))
  })
}

test "every brace that's allowed has a place for its tag that's off the windows" {
  expect has_room_for_tags(houses[each(0..houses.size)])
}
