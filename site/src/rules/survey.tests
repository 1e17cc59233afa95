// Tries every way to pipe a house, with arithmetic of its own that shares nothing with Freedom's.
//
// The rules are about the first instant of a motion. That can mislead where bars line up by
// coincidence: two sticks in a taut line can start to bend, but can't go on. So the survey pipes
// each brace onto a twin of the house too, whose gumdrops are scattered at random, except that its
// parallelograms are still parallelograms. If the two always agree, no such coincidence can be
// piped, and every motion that the page counts is one that can really be followed.
import random
import ./bracing { Bracing }
import ./frame { Bar }
import ./house { House, name_of }

// The arithmetic is modulo this prime.
const prime = 2_147_483_647

pub data Survey { least_icing: Int? = none, coincidences: List<Text> = [] }

// A bar's row of the rigidity matrix, less whatever the bars so far account for.
data Choice { bar: Bar, cost: Int, row: List<Int>, twin_row: List<Int> }

pub fn survey_of(house: House) -> Survey {
  places = house.joints.map(joint => (Int(joint.at.x), Int(joint.at.y)))
  twin = twin_of(house, places)
  var choices = (house.sticks + legal_braces(house)).map(bar => Choice {
    bar,
    cost: house.cost(bar),
    row: row_of(house, places, bar),
    twin_row: row_of(house, twin, bar),
  })

  var survey = Survey {}, motions = 2 * house.joints.count(joint => not joint.is_stuck)
  for _ in house.sticks {
    stick = choices.remove(0)
    if survey.stops_a_motion(stick, []) {
      choices = choices.map(choice => choice.after(stick))
      motions -= 1
    }
  }

  survey.explore(house, [], choices, motions)
  survey
}

// A brace that stops no motion changes neither house, so only the others need to be tried.
fn Survey.explore(edit self, house: House, braces: [Bar], choices: [Choice], motions: Int) {
  used = braces.sum(brace => house.cost(brace))
  if motions == 0 { @least_icing = min(used, @least_icing else used) }
  for at, choice in choices {
    if not @stops_a_motion(choice, braces) { continue }
    left = house.bag - used - choice.cost
    rest = choices[at + 1..].filter_map(other => {
      if other.cost > left or house.are_crossed(choice.bar, other.bar) { return none }
      some(other.after(choice))
    })

    @explore(house, braces + [choice.bar], rest, motions - 1)
  }
}

fn Survey.stops_a_motion(edit self, choice: Choice, braces: [Bar]) -> Bool {
  (in_house, in_twin) = (choice.row.any(n => n != 0), choice.twin_row.any(n => n != 0))
  if in_house != in_twin {
    @coincidences.push((braces + [choice.bar]).map(name_of).join(" "))
  }

  in_house and in_twin
}

fn legal_braces(house: House) -> List<Bar> {
  bare = Bracing(house)
  var braces = List<Bar>()
  for to in 0..house.joints.size {
    for from in 0..to {
      if bare.refusal(Bar(from, to)) is none { braces.push(Bar(from, to)) }
    }
  }

  braces.sorted_by(brace => -house.cost(brace))
}

fn twin_of(house: House, places: [(Int, Int)]) -> List<(Int, Int)> {
  var dice = random.new(1225)
  var twin = places.map(_ => (Int(dice.below(prime)), Int(dice.below(prime))))
  rings = house.panels.map(panel => panel.corners).filter(ring => is_parallelogram(places, ring))
  for ring in rings {
    last = [0, 1, 2, 3].max_by(at => ring[at]) else panic("a ring has corners")
    twin[ring[last]] = fourth_corner(twin, ring, last)
  }

  expect rings.all(ring => is_parallelogram(twin, ring))
  twin
}

fn is_parallelogram(places: [(Int, Int)], ring: [Size]) -> Bool {
  ring.size == 4 and places[ring[0]] == fourth_corner(places, ring, 0)
}

fn fourth_corner(places: [(Int, Int)], ring: [Size], at: Int) -> (Int, Int) {
  (next, opposite, previous) =
    (places[ring[(at + 1) % 4]], places[ring[(at + 2) % 4]], places[ring[(at + 3) % 4]])
  (next.0 + previous.0 - opposite.0, next.1 + previous.1 - opposite.1)
}

fn row_of(house: House, places: [(Int, Int)], bar: Bar) -> List<Int> {
  var row = List.filled(2 * places.size, 0)
  for (near, far) in [(bar.from, bar.to), (bar.to, bar.from)] {
    if house.joints[near].is_stuck { continue }
    row[2 * near] = (places[near].0 - places[far].0) % prime
    row[2 * near + 1] = (places[near].1 - places[far].1) % prime
  }

  row
}

fn Choice.after(self, piped: Choice) -> Choice {
  Choice {
    bar: @bar,
    cost: @cost,
    row: cancel(@row, piped.row),
    twin_row: cancel(@twin_row, piped.twin_row),
  }
}

fn cancel(row: [Int], pivot: [Int]) -> List<Int> {
  lead = pivot.find_where(n => n != 0) else panic("a pivot isn't all zeros")
  if row[lead] == 0 { return row }
  List.filled_by(row.size, at => (row[at] * pivot[lead] - pivot[at] * row[lead]) % prime)
}
