// Tries every way to pipe a house, by the referee's rules, which share nothing with Bracing's.
//
// The rules are about the first instant of a motion. That can mislead where bars line up by
// coincidence: two sticks in a taut line can start to bend, but can't go on. So the survey pipes
// each brace onto a twin of the house too, whose gumdrops are scattered at random, except that its
// parallelograms are still parallelograms. If the two always agree, no such coincidence can be
// piped, and every motion that the page counts is one that can really be followed.
import random
import ./frame { Bar }
import ./house { House, name_of }
import ./referee { Referee, cancel, do_touch, icing_for, places_in, prime, row_of }

pub data Survey { least_icing: Int? = none, coincidences: List<Text> = [] }

// A bar's row of the rigidity matrix, less whatever the bars so far account for. It has a column
// for each motion that's still free, since the others would all be 0.
data Choice { bar: Bar, cost: Int, row: List<Int>, twin_row: List<Int> }

pub fn survey_of(house: House) -> Survey {
  places = places_in(house)
  twin = twin_of(house, places)
  legal = Referee { house }.legal_braces().sorted_by(brace => -icing_for(house, brace))
  var choices = (house.sticks + legal).map(bar => Choice {
    bar,
    cost: icing_for(house, bar),
    row: loose_part(row_of(house, places, bar), house),
    twin_row: loose_part(row_of(house, twin, bar), house),
  })

  var survey = Survey {}, motions = 2 * house.joints.count(joint => not joint.is_stuck)
  for _ in house.sticks {
    stick = choices.remove(0)
    if survey.stops_a_motion(stick, []) {
      choices = choices.map(choice => choice.after(stick))
      motions -= 1
    }
  }

  survey.explore(house, [], choices, motions)
  survey
}

// A brace that stops no motion changes neither house, so only the others need to be tried.
fn Survey.explore(edit self, house: House, braces: [Bar], choices: [Choice], motions: Int) {
  used = braces.sum(brace => icing_for(house, brace))
  if motions == 0 { @least_icing = min(used, @least_icing else used) }
  for at, choice in choices {
    if not @stops_a_motion(choice, braces) { continue }
    left = house.bag - used - choice.cost
    rest = choices[at + 1..].filter_map(other => {
      if other.is_idle() or other.cost > left or do_touch(house, choice.bar, other.bar) {
        return none
      }

      some(other.after(choice))
    })

    @explore(house, braces + [choice.bar], rest, motions - 1)
  }
}

fn Survey.stops_a_motion(edit self, choice: Choice, braces: [Bar]) -> Bool {
  (in_house, in_twin) = (choice.row.any(n => n != 0), choice.twin_row.any(n => n != 0))
  if in_house != in_twin {
    @coincidences.push((braces + [choice.bar]).map(name_of).join(" "))
  }

  in_house and in_twin
}

fn twin_of(house: House, places: [(Int, Int)]) -> List<(Int, Int)> {
  var dice = random.new(1225)
  var twin = places.map(_ => (Int(dice.below(prime)), Int(dice.below(prime))))
  rings = house.panels.map(panel => panel.corners).filter(ring => is_parallelogram(places, ring))
  for ring in rings {
    last = [0, 1, 2, 3].max_by(at => ring[at]) else panic("a ring has corners")
    twin[ring[last]] = fourth_corner(twin, ring, last)
  }

  expect rings.all(ring => is_parallelogram(twin, ring))
  twin
}

fn is_parallelogram(places: [(Int, Int)], ring: [Size]) -> Bool {
  ring.size == 4 and places[ring[0]] == fourth_corner(places, ring, 0)
}

fn fourth_corner(places: [(Int, Int)], ring: [Size], at: Int) -> (Int, Int) {
  (next, opposite, previous) =
    (places[ring[(at + 1) % 4]], places[ring[(at + 2) % 4]], places[ring[(at + 3) % 4]])
  (next.0 + previous.0 - opposite.0, next.1 + previous.1 - opposite.1)
}

fn Choice.after(self, piped: Choice) -> Choice {
  Choice {
    bar: @bar,
    cost: @cost,
    row: eliminate(@row, piped.row),
    twin_row: eliminate(@twin_row, piped.twin_row),
  }
}

fn Choice.is_idle(self) -> Bool { @row.all(n => n == 0) and @twin_row.all(n => n == 0) }

fn loose_part(row: [Int], house: House) -> List<Int> {
  var part = List<Int>()
  for at, n in row {
    if not house.joints[at / 2].is_stuck { part.push(n) }
  }

  part
}

fn eliminate(row: [Int], pivot: [Int]) -> List<Int> {
  var rest = cancel(row, pivot)
  expect rest.remove(pivot.find_where(n => n != 0) else panic("a pivot isn't all zeros")) == 0
  rest
}
