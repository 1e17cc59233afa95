// Gives a building its door and its windows, which are what make it a puzzle.
import ../building { Building }
import ../frame { Bar }
import ../geometry { Millimeters, Point }
import ../house { Opening, Panel }
import ../plans { door, round_window, square_window }
import ./dice { Dice }

// The least gap from a window to the middle of a stick, or to another window.
const margin = 17

// The door goes in the room whose left foot is `foot`. It's none if the door doesn't fit there.
pub fn glazed(take building: Building, foot: Size, edit dice: Dice) -> Building? {
  porch =
    building.panels.first_where(panel => panel.corners[0] == foot) else panic("a foot has a room")
  if not add_if_clear(door_in(porch, building, edit dice), edit building) { return none }

  // The rooms of one house have windows of one size.
  (half_width, half_height) = (dice.between(20, 32), dice.between(24, 32))
  for panel in copy building.panels {
    middle = middle_of(panel, building)
    is_round = panel.finish == :roof or panel.corners.size > 4
    shifts = dice.one_of(window_shifts)
    largest_radius = if shifts.size == 1 { min(8 * panel.corners.size, 52) } else { 28 }
    for shift in shifts {
      x = try Millimeters.of(middle.x + shift * width_of(panel, building) / 100)
      window = if is_round {
        round_window(x, middle.y, dice.between(20, largest_radius))
      } else {
        square_window(x, middle.y, half_width, half_height)
      }

      _ = add_if_clear(window, edit building)
    }
  }

  building
}

// How far a panel's windows are from its middle, in hundredths of its width.
const window_shifts: List<List<Int>> = [[], [], [0], [0], [0], [-22, 22], [-20], [20]]

// It stands on the level line between its room's feet, so no brace gets under it.
fn door_in(room: Panel, building: Building, edit dice: Dice) -> Opening {
  (left, right) = (building.joints[room.corners[0]].at, building.joints[room.corners[1]].at)
  x = left.x + (right.x - left.x) * dice.one_of([33, 50, 50, 67]) / 100
  half_height = dice.between(38, 50)
  door(x, left.y - half_height, dice.between(26, 32), half_height)
}

fn add_if_clear(window: Opening, edit building: Building) -> Bool {
  (across, down) = (window.half_width + margin, window.half_height + margin)
  room = Opening { ..window, half_width: across, half_height: down }
  is_clear = building.sticks.all(stick => not room.blocks(stick.segment(building.joints)))
    and building.windows.all(
      other => (other.center.x - window.center.x).abs() > across + other.half_width
        or (other.center.y - window.center.y).abs() > down + other.half_height
    )
  if is_clear { building.windows.push(window) }
  is_clear
}

fn middle_of(panel: Panel, building: Building) -> Point {
  places = panel.corners.map(corner => building.joints[corner].at)
  Point {
    x: places.sum(place => Int(place.x)) / places.size,
    y: places.sum(place => Int(place.y)) / places.size,
  }
}

fn width_of(panel: Panel, building: Building) -> Int {
  xs = panel.corners.map(corner => building.joints[corner].at.x).sorted()
  xs[xs.size - 1] - xs[0]
}
