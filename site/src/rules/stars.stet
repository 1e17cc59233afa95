// A house earns a star for each goal that it meets.
import ./bracing { Bracing }
import ./motion { is_rigid, wastes_nothing }
import ./proofs/waste

pub type Goal = stands | fewest_braces | least_icing
pub type Stars = Int where 0 <= it <= 3

// The card asks for a number of braces, but its advice is to nibble the wasted ones. So the second
// goal is put in those terms here.
pub spec fn Goal.is_deserved(self, bracing: Bracing) -> Bool {
  (house, braces) = (bracing.house, bracing.braces)
  is_rigid(house.joints, house.sticks + braces) and match self {
    :stands => true
    :fewest_braces => wastes_nothing(house.joints, house.sticks, braces)
    :least_icing =>
      braces.sum(brace => house.cost(brace)) <= house.recipe.sum(brace => house.cost(brace))
  }
}

pub fn Goal.is_met(self, bracing: Bracing) -> Bool {
  claim result == @is_deserved(bracing)

  proof waste.each_brace_counts_unless_one_is_spare(
    bracing.house.joints, bracing.house.sticks, bracing.braces,
  )
  if not bracing.passes() { return false }
  match self {
    :stands => true
    :fewest_braces => bracing.braces.size == bracing.fewest_braces()
    :least_icing => bracing.icing_used() <= bracing.house.least_icing()
  }
}

pub fn stars_for(bracing: Bracing) -> Stars {
  // A house that can still move never earns a star, and one that can't always does.
  claim (result > 0) == is_rigid(bracing.house.joints, bracing.house.sticks + bracing.braces)
  claim result == Goal.all.count(goal => goal.is_deserved(bracing))

  // Nobody is told to nibble a red brace when there isn't one, or gets three stars when there is.
  spec is_thrifty = wastes_nothing(bracing.house.joints, bracing.house.sticks, bracing.braces)
  claim if is_thrifty { result != 1 } else { result != 3 }

  if not Goal.stands.is_met(bracing) { return 0 }
  1 + Int(Goal.fewest_braces.is_met(bracing)) + Int(Goal.least_icing.is_met(bracing))
}
