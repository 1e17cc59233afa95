// A small house for the rules' tests, simple enough to work out by hand.
import ./bracing { Bracing }
import ./frame { Bar, Joint }
import ./geometry { Point }
import ./house { House, Opening, bars_named }

// G--H     The upper room sways by itself, and the two lower ones sway together.
// |  |     A, B and C are stuck down, and there's a window in the room on the right.
// D--E--F  Each room is 30 cm wide and 40 cm high, apart from the upper one, which is 16 cm high.
// |  |o |
// A  B  C
pub fn cottage() -> House {
  spots = [(0, 600), (300, 600), (600, 600), (0, 200), (300, 200), (600, 200), (0, 40), (300, 40)]
  House {
    name: "Cottage",
    story: "",
    joints: spots.map(((x, y)) => Joint { at: Point { x, y }, is_stuck: y == 600 }),
    sticks: bars_named("AD BE CF DE EF DG EH GH"),
    windows: [
      Opening { shape: :round, center: Point { x: 450, y: 400 }, half_width: 30, half_height: 30 },
    ],
    bag: 118,
    recipe: bars_named("AE DH"),
  }
}

pub fn bar(name: Str) -> Bar { bars_named(name)[0] }

pub fn cottage_with(braces: Str) -> Bracing {
  var bracing = Bracing(cottage())
  for brace in bars_named(braces) { bracing.pipe(brace) }
  bracing
}
