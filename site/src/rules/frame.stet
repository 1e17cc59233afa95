// A frame is joints, which are the gumdrops, and bars, which are the sticks and the braces.
import ./geometry { Point, Segment }

// A joint that's stuck to the cake board can't move, though bars can still turn about it.
pub data Joint { at: Point, is_stuck: Bool = false }

// A bar names its joints by their places in the list, lower first, so it has only one spelling.
pub data Bar { from: Size, to: Size } where from <= to

pub fn Bar.new(one: Size, other: Size) -> Bar {
  // Every brace that's drawn by hand, or read from a save, reaches the rules through this.
  claim (result.from, result.to) == (one, other) or (result.from, result.to) == (other, one)

  Bar { from: min(one, other), to: max(one, other) }
}

pub fn Bar.ends_at(self, joint: Int) -> Bool { @from == joint or @to == joint }

pub fn Bar.segment(self, joints: [Joint]) -> Segment {
  // The claims about what's in a brace's way all call this, so they wouldn't notice a slip here.
  claim result.start == joints[@from].at and result.end == joints[@to].at

  Segment { start: joints[@from].at, end: joints[@to].at }
}
