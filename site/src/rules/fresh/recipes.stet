// Finds the way to hold a house up with the least icing.
//
// If icing could cross, it would do to keep taking the cheapest brace that stops a motion, since
// such braces form a matroid. If a brace of that answer is crossed, the real one does without it,
// or without all that cross it, so both ways are tried.
import ../bracing { Bracing }
import ../frame { Bar }
import ../house { House }
import ../motion { is_rigid, motion_count }

// These braces hold the house up, and there are no more of them than it has motions.
pub spec fn is_enough(braces: [Bar], house: House) -> Bool {
  is_rigid(house.joints, house.sticks + braces)
    and braces.size == motion_count(house.joints, house.sticks)
}

// It's none if the bag doesn't hold enough for any.
pub fn cheapest_recipe(house: House) -> List<Bar>? {
  claim if result is some(braces) { is_enough(braces, house) }

  bare = Bracing(house)
  var choices = List<Bar>()
  for to in 0..house.joints.size {
    for from in 0..to {
      if bare.can_add(Bar(from, to)) { choices.push(Bar(from, to)) }
    }
  }

  // The cheapest lead is always followed first, so the first with no crossing can't be beaten.
  var leads: List<Lead> = [try lead_from(choices.sorted_by(brace => house.cost(brace)), bare)]
  loop {
    invariant every lead in leads { is_enough(lead.braces, house) }

    at = try leads.find_where(lead => leads.all(other => lead.cost <= other.cost))
    Lead { choices: left, braces, .. } = leads.remove(at)
    crossed = braces.first_where(one => braces.any(other => house.are_crossed(one, other)))
      else return braces
    keeping = left.filter(brace => not house.are_crossed(crossed, brace))
    if lead_from(keeping, bare) is some(lead) { leads.insert(at, lead) }
    dropping = left.filter(brace => brace != crossed)
    if lead_from(dropping, bare) is some(lead) { leads.insert(at, lead) }
  }
}

// Some braces to choose from, cheapest first, and the best of them if icing could cross.
data Lead { choices: List<Bar>, braces: List<Bar>, cost: Int }

fn lead_from(take choices: List<Bar>, bare: Bracing) -> Lead? {
  proved require bare.braces.is_empty()
  claim if result is some(lead) { is_enough(lead.braces, bare.house) }

  var freedom = bare.freedom, braces = List<Bar>()
  for brace in choices {
    invariant freedom.joints == bare.house.joints and freedom.bars == bare.house.sticks + braces
    invariant freedom.count() + braces.size == bare.freedom.count()

    if freedom.holds(brace) { continue }
    freedom = freedom.with_bar(brace)
    braces.push(brace)
  }

  cost = braces.sum(brace => bare.house.cost(brace))
  if freedom.count() > 0 or cost > bare.house.bag { return none }
  Lead { choices, braces, cost }
}
