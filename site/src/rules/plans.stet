// A short way to write a house down.
import ./frame { Bar, Joint }
import ./geometry { Millimeters, Point }
import ./house { House, Opening, Panel, bars_named, joints_named }

// A gumdrop that's this far down is stuck in the snow.
pub const snow_line = 550

// The gumdrops are lettered in order. Each side of a panel is a stick, unless it lies on the snow.
pub data Plan {
  name: Text,
  story: Text,
  gumdrops: List<(Millimeters, Millimeters)>,
  panels: List<Panel>,
  windows: List<Opening>,
  bag: Size,
  recipe: Text,
}

pub fn Plan.build(self) -> House {
  joints = @gumdrops.map(((x, y)) => Joint { at: Point { x, y }, is_stuck: y >= snow_line })
  var sticks = List<Bar>()
  for side in @panels.flat_map(sides) {
    is_on_snow = joints[side.from].is_stuck and joints[side.to].is_stuck
    if not is_on_snow and not sticks.has(side) { sticks.push(side) }
  }

  recipe = bars_named(@recipe)
  House {
    name: @name,
    story: @story,
    joints,
    sticks,
    panels: @panels,
    windows: @windows,
    bag: @bag,
    recipe,
  }
}

fn sides(panel: Panel) -> List<Bar> {
  corners = panel.corners
  List.filled_by(corners.size, at => Bar(corners[at], corners[(at + 1) % corners.size]))
}

pub fn wall(corners: Str) -> Panel { Panel { finish: :wall, corners: joints_named(corners) } }
pub fn roof(corners: Str) -> Panel { Panel { finish: :roof, corners: joints_named(corners) } }
pub fn fir(corners: Str) -> Panel { Panel { finish: :fir, corners: joints_named(corners) } }

pub fn round_window(x: Millimeters, y: Millimeters, radius: Millimeters) -> Opening {
  Opening { shape: :round, center: Point { x, y }, half_width: radius, half_height: radius }
}

pub fn square_window(
  x: Millimeters,
  y: Millimeters,
  half_width: Millimeters,
  half_height: Millimeters,
) -> Opening {
  Opening { shape: :square, center: Point { x, y }, half_width, half_height }
}

pub fn door(
  x: Millimeters,
  y: Millimeters,
  half_width: Millimeters,
  half_height: Millimeters,
) -> Opening {
  Opening { shape: :door, center: Point { x, y }, half_width, half_height }
}
