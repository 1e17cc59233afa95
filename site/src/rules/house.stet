// A house is a puzzle before any icing, whether it's in the village or fresh.
import ./contact { are_crossing, enters_box, enters_disc }
import ./frame { Bar, Joint }
import ./geometry { Millimeters, Point, Segment }

// Icing that passed closer than this to the middle of a gumdrop would run over it.
pub const gumdrop_clearance = 20

pub type Shape = round | square | door

// A round window's radius is its half width. A door counts as a window.
pub data Opening { shape: Shape, center: Point, half_width: Millimeters, half_height: Millimeters }

pub fn Opening.blocks(self, segment: Segment) -> Bool {
  claim if @shape == :round { result == enters_disc(segment, @center, @half_width) }
  claim if @shape != :round {
    result == enters_box(segment, @center, @half_width, @half_height)
  }

  match @shape {
    :round => segment.touches_disc(@center, @half_width)
    :square | :door => segment.touches_box(@center, @half_width, @half_height)
  }
}

// Panels are only for show. They stretch as far as the sticks round them like.
pub type Finish = wall | roof | fir
pub data Panel { finish: Finish, corners: List<Size> }

pub data House {
  name: Text,
  story: Text,
  joints: List<Joint>,
  sticks: List<Bar>,
  panels: List<Panel> = [],
  windows: List<Opening> = [],
  // The centimeters of icing in the bag.
  bag: Size,
  // A way to hold the house up with the least icing.
  recipe: List<Bar> = [],
}

// The icing that a brace takes, to the nearest centimeter.
pub fn House.cost(self, brace: Bar) -> Size {
  // The brace is at most 5 mm shorter than what it's charged for, and less than 5 mm longer.
  spec run = @joints[brace.to].at.x - @joints[brace.from].at.x
  spec rise = @joints[brace.to].at.y - @joints[brace.from].at.y
  claim result == 0 or (10 * result - 5) * (10 * result - 5) <= run * run + rise * rise
  claim run * run + rise * rise < (10 * result + 5) * (10 * result + 5)

  (brace.segment(@joints).length_squared().isqrt() + 5) / 10
}

pub fn House.least_icing(self) -> Int { @recipe.sum(brace => @cost(brace)) }

pub fn House.window_in_way(self, brace: Bar) -> Size? {
  @windows.find_where(window => window.blocks(brace.segment(@joints)))
}

// The 2 cm is written out, so that the claims don't take it from the code that they judge.
pub spec fn House.runs_over(self, brace: Bar, joint: Int) -> Bool {
  0 <= joint < @joints.size
    and joint != brace.from
    and joint != brace.to
    and enters_disc(brace.segment(@joints), @joints[joint].at, 20)
}

pub fn House.gumdrop_in_way(self, brace: Bar) -> Size? {
  segment = brace.segment(@joints)
  for at, joint in @joints {
    if not brace.ends_at(at) and segment.touches_disc(joint.at, gumdrop_clearance) { return at }
  }

  none
}

pub fn House.are_crossed(self, one: Bar, other: Bar) -> Bool {
  claim result == are_crossing(one.segment(@joints), other.segment(@joints))

  one.segment(@joints).crosses(other.segment(@joints))
}

// Gumdrops are called A, B, C and so on.
pub fn letter(joint: Size) -> Text { "{Char(u8(joint + 65))}" }

pub fn joints_named(letters: Str) -> List<Size> { letters.bytes.map(name => Size(name - 'A')) }

// Reads a list such as "AC BD".
pub fn bars_named(names: Str) -> List<Bar> {
  names.words().list().map(name => {
    [one, other] = joints_named(name) else panic("a bar's name has two letters")
    Bar(one, other)
  })
}

pub fn name_of(bar: Bar) -> Text { letter(bar.from) + letter(bar.to) }
