// What it means to swap a brace for those that it crosses. None of this runs. The claims in
// bracing.stet hold the real code to it.
import ./bracing { is_legal }
import ./frame { Bar }
import ./house { House }
import ./motion { motion_count }

// Whether a player may pipe this brace, in place of any that it crosses.
pub spec fn is_legal_swap(house: House, piped: [Bar], brace: Bar) -> Bool {
  is_legal(house, uncrossed(house, piped, brace), brace)
    and not would_raise_count(house, piped, brace)
}

// The icing that a swap leaves.
pub spec fn uncrossed(house: House, piped: [Bar], brace: Bar) -> List<Bar> {
  piped.filter(other => not house.are_crossed(other, brace))
}

pub spec fn would_raise_count(house: House, piped: [Bar], brace: Bar) -> Bool {
  motion_count(house.joints, house.sticks + (uncrossed(house, piped, brace) + [brace]))
    > motion_count(house.joints, house.sticks + piped)
}

pub spec fn crosses_nothing(house: House, piped: [Bar], brace: Bar) -> Bool {
  every other in piped { not house.are_crossed(other, brace) }
}

// No stick, window or gumdrop is in the brace's way.
pub spec fn has_room(house: House, brace: Bar) -> Bool {
  brace.from != brace.to
    and not house.sticks.has(brace)
    and (every window in house.windows { not window.blocks(brace.segment(house.joints)) })
    and every joint in 0..house.joints.size { not house.runs_over(brace, joint) }
}

pub spec fn icing_in(house: House, piped: [Bar]) -> Int { piped.sum(other => house.cost(other)) }

// The centimeters that a swap puts back in the bag.
pub spec fn refund(house: House, piped: [Bar], brace: Bar) -> Int {
  piped.sum(other => if house.are_crossed(other, brace) { house.cost(other) } else { 0 })
}
