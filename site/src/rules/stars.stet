// A house earns a star for each goal that it meets.
import ./bracing { Bracing }
import ./motion { is_rigid }

pub type Goal = stands | fewest_braces | least_icing
pub type Stars = Int where 0 <= it <= 3

pub fn Goal.is_met(self, bracing: Bracing) -> Bool {
  if not bracing.passes() { return false }
  match self {
    :stands => true
    :fewest_braces => bracing.braces.size == bracing.fewest_braces()
    :least_icing => bracing.icing_used() <= bracing.house.least_icing()
  }
}

pub fn stars_for(bracing: Bracing) -> Stars {
  // A house that can still move never earns a star, and one that can't always does.
  claim (result > 0) == is_rigid(bracing.house.joints, bracing.house.sticks + bracing.braces)

  if not Goal.stands.is_met(bracing) { return 0 }
  1 + Int(Goal.fewest_braces.is_met(bracing)) + Int(Goal.least_icing.is_met(bracing))
}
