// Finds the way to hold a house up with the least icing.
//
// If icing could cross, it would do to keep taking the cheapest brace that stops a motion, since
// such braces form a matroid. If a brace of that answer is crossed, the real one does without it,
// or without all that cross it, so both ways are tried.
import ../bracing { Bracing }
import ../frame { Bar }
import ../house { House }
import ../motion { is_rigid, motion_count }

// These braces hold the house up, and there are no more of them than it has motions.
pub spec fn is_enough(braces: [Bar], house: House) -> Bool {
  is_rigid(house.joints, house.sticks + braces)
    and braces.size == motion_count(house.joints, house.sticks)
}

// It's none if the bag doesn't hold enough for any.
pub fn cheapest_recipe(house: House) -> List<Bar>? {
  claim if result is some(braces) { is_enough(braces, house) }

  bare = Bracing(house)
  var choices = List<Bar>()
  for to in 0..house.joints.size {
    for from in 0..to {
      if bare.refusal(Bar(from, to)) is none { choices.push(Bar(from, to)) }
    }
  }

  cheapest_of(choices.sorted_by(brace => house.cost(brace)), bare, house.bag)
}

fn cheapest_of(choices: [Bar], bare: Bracing, budget: Int) -> List<Bar>? {
  proved require bare.braces.is_empty()
  claim if result is some(braces) { is_enough(braces, bare.house) }

  braces = try cheapest_if_icing_could_cross(choices, bare)
  if cost_of(braces, bare.house) > budget { return none }
  crossed = braces.first_where(one => braces.any(other => bare.house.are_crossed(one, other)))
    else return braces
  first = cheapest_of(choices.filter(brace => brace != crossed), bare, budget)
  to_beat = if first is some(found) { cost_of(found, bare.house) - 1 } else { budget }
  second =
    cheapest_of(choices.filter(brace => not bare.house.are_crossed(crossed, brace)), bare, to_beat)
  if second is none { first } else { second }
}

fn cheapest_if_icing_could_cross(choices: [Bar], bare: Bracing) -> List<Bar>? {
  proved require bare.braces.is_empty()
  claim if result is some(braces) { is_enough(braces, bare.house) }

  var freedom = bare.freedom, braces = List<Bar>()
  for brace in choices {
    invariant freedom.joints == bare.house.joints and freedom.bars == bare.house.sticks + braces
    invariant freedom.count() + braces.size == bare.freedom.count()

    if freedom.holds(brace) { continue }
    freedom = freedom.with_bar(brace)
    braces.push(brace)
  }

  if freedom.count() == 0 { braces } else { none }
}

fn cost_of(braces: [Bar], house: House) -> Int { braces.sum(brace => house.cost(brace)) }
