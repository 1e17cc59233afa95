// Which braces the rules allow, and what each refusal means. None of these functions runs. The
// claims in bracing.stet hold the real code to them.
import ./frame { Bar }
import ./house { House }
import ./motion { motion_count }

// Whether this brace may be added to those that have been piped, with all of them left in place.
pub spec fn may_add(house: House, piped: [Bar], brace: Bar) -> Bool {
  brace.from < brace.to < house.joints.size
    and (every other in piped { other.to < house.joints.size })
    and has_room(house, brace)
    and (every other in piped { other != brace and not house.are_crossed(other, brace) })
    and icing_in(house, piped) + house.cost(brace) <= house.bag
}

// Whether a player may pipe this brace, in place of any that it crosses.
pub spec fn may_pipe(house: House, piped: [Bar], brace: Bar) -> Bool {
  may_add(house, uncrossed(house, piped, brace), brace)
    and not would_raise_count(house, piped, brace)
}

// Why a player may not.
pub type Refusal =
  | one_gumdrop
  | on_a_stick
  | already_piped
  | window_in_way(Size)
  | gumdrop_in_way(Size)
  | bag_too_low
  | count_would_rise

pub spec fn Refusal.is_true_of(self, brace: Bar, house: House, piped: [Bar]) -> Bool {
  kept = uncrossed(house, piped, brace)
  match self {
    :one_gumdrop => brace.from == brace.to
    :on_a_stick => house.sticks.has(brace)
    :already_piped => piped.has(brace)
    :window_in_way(at) =>
      at < house.windows.size and house.windows[at].blocks(brace.segment(house.joints))
    :gumdrop_in_way(joint) => house.runs_over(brace, joint)
    :bag_too_low => icing_in(house, kept) + house.cost(brace) > house.bag
    // The player is told to nibble what the brace crosses, so that has to make way for it.
    :count_would_rise => would_raise_count(house, piped, brace)
      and not crosses_nothing(house, piped, brace)
      and may_add(house, kept, brace)
  }
}

// No stick, window or gumdrop is in the brace's way.
pub spec fn has_room(house: House, brace: Bar) -> Bool {
  brace.from != brace.to
    and not house.sticks.has(brace)
    and (every window in house.windows { not window.blocks(brace.segment(house.joints)) })
    and every joint in 0..house.joints.size { not house.runs_over(brace, joint) }
}

pub spec fn crosses_nothing(house: House, piped: [Bar], brace: Bar) -> Bool {
  every other in piped { not house.are_crossed(other, brace) }
}

// The icing that a swap leaves.
pub spec fn uncrossed(house: House, piped: [Bar], brace: Bar) -> List<Bar> {
  piped.filter(other => not house.are_crossed(other, brace))
}

pub spec fn would_raise_count(house: House, piped: [Bar], brace: Bar) -> Bool {
  motion_count(house.joints, house.sticks + (uncrossed(house, piped, brace) + [brace]))
    > motion_count(house.joints, house.sticks + piped)
}

pub spec fn icing_in(house: House, piped: [Bar]) -> Int { piped.sum(other => house.cost(other)) }

// The centimeters that a swap puts back in the bag.
pub spec fn refund(house: House, piped: [Bar], brace: Bar) -> Int {
  piped.sum(other => if house.are_crossed(other, brace) { house.cost(other) } else { 0 })
}
