// A short way to write a house down.
import ./building { Building }
import ./geometry { Millimeters, Point }
import ./house { House, Opening, Panel, bars_named, joints_named }

// The gumdrops are lettered in order.
pub data Plan {
  name: Text,
  story: Text,
  gumdrops: List<(Millimeters, Millimeters)>,
  panels: List<Panel>,
  windows: List<Opening>,
  bag: Size,
  recipe: Text,
}

pub fn Plan.build(self) -> House {
  Building(@gumdrops, @panels, windows: @windows)
    .to_house(@name, @story, @bag, recipe: bars_named(@recipe))
}

pub fn wall(corners: Str) -> Panel { Panel { finish: :wall, corners: joints_named(corners) } }
pub fn roof(corners: Str) -> Panel { Panel { finish: :roof, corners: joints_named(corners) } }
pub fn fir(corners: Str) -> Panel { Panel { finish: :fir, corners: joints_named(corners) } }

pub fn round_window(x: Millimeters, y: Millimeters, radius: Millimeters) -> Opening {
  Opening { shape: :round, center: Point { x, y }, half_width: radius, half_height: radius }
}

pub fn square_window(
  x: Millimeters,
  y: Millimeters,
  half_width: Millimeters,
  half_height: Millimeters,
) -> Opening {
  Opening { shape: :square, center: Point { x, y }, half_width, half_height }
}

pub fn door(
  x: Millimeters,
  y: Millimeters,
  half_width: Millimeters,
  half_height: Millimeters,
) -> Opening {
  Opening { shape: :door, center: Point { x, y }, half_width, half_height }
}
