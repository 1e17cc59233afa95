// Says what's wrong with a house as a puzzle, by the referee's rules.
import ../../scene/tags { has_room_for_tags }
import ../../scene/wobble { Wobble, unpinned }
import ../bracing { Bracing }
import ../frame { Bar }
import ../house { House }
import ../houses { houses }
import ../referee { Referee, icing_for }
import ../survey { survey_of }
import ./names { Kind }

pub type Flaw =
  | too_easy
  | tag_on_a_window
  | only_just_stands
  | hardly_sags
  | can_be_beaten
  | lines_up

// The cheapest checks come first.
pub fn flaw_in(kind: Kind, house: House) -> Flaw? {
  if kind != :cottage and is_too_easy(house) { return :too_easy }
  if not has_room_for_tags(house) { return :tag_on_a_window }
  if deepest_sag(unpinned(house, house.recipe)) >= 2.0 { return :only_just_stands }
  bare = Bracing(house).bare
  for missing in house.recipe {
    rest = house.recipe.filter(brace => brace != missing)
    if deepest_sag(Wobble(bare.with_bars(rest))) <= 20.0 { return :hardly_sags }
  }

  survey = survey_of(house)
  if survey.least_icing != house.least_icing() { return :can_be_beaten }
  if not survey.coincidences.is_empty() { return :lines_up }
  none
}

// Missing the third star by one centimeter would feel like bad luck, so it has to be by two.
fn is_too_easy(house: House) -> Bool {
  greedy_endings(Referee { house: copy house })
    .any(ending => ending.free_motions() == 0 and ending.excess_icing() < 2)
}

// Each way that it can end, if a player keeps piping the cheapest brace that stops a motion.
pub fn greedy_endings(referee: Referee) -> List<Referee> {
  (house, motions) = (referee.house, referee.free_motions())
  if motions == 0 { return [referee] }
  var cheapest = List<Bar>()
  for brace in referee.legal_braces().sorted_by(brace => icing_for(house, brace)) {
    if cheapest.any(tied => icing_for(house, tied) < icing_for(house, brace)) { break }
    if referee.with_brace(brace).free_motions() < motions { cheapest.push(brace) }
  }

  if cheapest.is_empty() { return [referee] }
  cheapest.flat_map(brace => greedy_endings(referee.with_brace(brace)))
}

fn deepest_sag(take wobble: Wobble) -> F64 {
  wobble.skip_to_deepest_sag()
  wobble.pose.sag()
}

// It always works in the village's other ten houses.
test "piping the cheapest brace never works in the barn, and depends on a tie in the observatory" {
  house = houses[each(0..houses.size)]
  outcomes = Set.of(greedy_endings(Referee { house }).map(ending => ending.goals()[2]))
  expect outcomes.has(true) == (house.name != "Reindeer Barn")
  expect outcomes.has(false) == ["Reindeer Barn", "The Observatory"].has(house.name)
  expect is_too_easy(house) == (house.name != "Reindeer Barn")
}
