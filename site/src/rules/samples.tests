// Houses and icing for the tests.
import random
import ./bracing { Bracing }
import ./frame { Bar, Joint }
import ./fresh/baking { bake }
import ./fresh/names { Kind, Name }
import ./geometry { Point }
import ./house { House, Opening, bars_named }
import ./houses { houses }
import ./referee { Referee }

// The village, and a fresh house of each size, for tests that are too slow to try them all.
pub const sample_houses: List<House> =
  houses + Kind.all.map(kind => bake(Name { kind, number: 366 }))

// This is simple enough to work out by hand.
//
// G--H     The upper room sways by itself, and the two lower ones sway together.
// |  |     A, B and C are stuck down, and there's a window in the room on the right.
// D--E--F  Each room is 30 cm wide and 40 cm high, apart from the upper one, which is 16 cm high.
// |  |o |
// A  B  C
pub fn cottage() -> House {
  spots = [(0, 600), (300, 600), (600, 600), (0, 200), (300, 200), (600, 200), (0, 40), (300, 40)]
  House {
    name: "Cottage",
    story: "",
    joints: spots.map(((x, y)) => Joint { at: Point { x, y }, is_stuck: y == 600 }),
    sticks: bars_named("AD BE CF DE EF DG EH GH"),
    windows: [
      Opening { shape: :round, center: Point { x: 450, y: 400 }, half_width: 30, half_height: 30 },
    ],
    bag: 118,
    recipe: bars_named("AE DH"),
  }
}

pub fn bar(name: Str) -> Bar { bars_named(name)[0] }

// The rules have to allow every one of these braces, with no swap.
pub fn braced(house: House, braces: [Bar]) -> Bracing {
  bracing = Bracing.with_braces(house, braces)
  expect bracing.braces == braces
  bracing
}

pub fn cottage_with(braces: Str) -> Bracing { braced(cottage(), bars_named(braces)) }

// Pipes the house this many times, in a random order and until nothing more will fit, and returns
// each stage. Favoring short braces that stop something gets most of them near to standing.
pub fn random_bracings(house: House, times: Int) -> List<Bracing> {
  var dice = random.new(1225), order = Referee { house: copy house }.legal_braces()
  var stages = Map<List<(Size, Size)>, Bracing>()
  for time in 0..times {
    dice.shuffle(edit order)
    if time % 2 == 0 { order.sort_by(brace => house.cost(brace) / 25) }
    var bracing = Bracing(house)
    for brace in order {
      if bracing.freedom.holds(brace) and dice.below(5) > 0 { continue }
      if not bracing.can_add(brace) { continue }
      bracing.add(brace)
      stages[bracing.braces.map(piped => (piped.from, piped.to)).sorted()] = copy bracing
    }
  }

  stages.values()
}
