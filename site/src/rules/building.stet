// The gingerbread alone. It takes a name and a bag of icing to make a house of it.
import ./frame { Bar, Joint }
import ./geometry { Millimeters, Point }
import ./house { House, Opening, Panel }

// A gumdrop that's this far down is stuck in the snow.
const snow_line = 550

pub data Building {
  joints: List<Joint>,
  sticks: List<Bar>,
  panels: List<Panel>,
  windows: List<Opening>,
}

// Each side of a panel is a stick, unless it lies on the snow.
pub fn Building.new(
  gumdrops: [(Millimeters, Millimeters)],
  panels: [Panel],
  windows: [Opening] = [],
) -> Building {
  joints = gumdrops.map(((x, y)) => Joint { at: Point { x, y }, is_stuck: y >= snow_line })
  var sticks = List<Bar>()
  for side in panels.flat_map(sides) {
    is_on_snow = joints[side.from].is_stuck and joints[side.to].is_stuck
    if not is_on_snow and not sticks.has(side) { sticks.push(side) }
  }

  Building { joints, sticks, panels, windows }
}

fn sides(panel: Panel) -> List<Bar> {
  corners = panel.corners
  List.filled_by(corners.size, at => Bar(corners[at], corners[(at + 1) % corners.size]))
}

pub fn Building.to_house(take self, name: Str, story: Str, bag: Size, recipe: [Bar] = []) -> House {
  Building { joints, sticks, panels, windows } = take self
  House { name, story, joints, sticks, panels, windows, bag, recipe }
}
