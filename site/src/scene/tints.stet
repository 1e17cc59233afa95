// Gives each rigid group a color.
import ../rules/frame { Bar }
import ../rules/groups { Group }

// Mint is kept for the group that's set. A house that stands is decorated in place of any tint.
pub type Tint =
  | bare
  | decorated
  | mint
  | rose
  | sky
  | lemon
  | lilac
  | berry
  | indigo
  | lime
  | coral
  | cobalt
  | slate
  | plum
  | olive

const moving_tints: List<Tint> = [:rose, :sky, :lemon, :lilac, :berry, :indigo, :lime]

// These are harder to tell apart, so they wait until the others have run out, as a palace's can.
const spare_tints: List<Tint> = [:coral, :cobalt, :slate, :plum, :olive]

pub type Tints { groups: List<(Group, Tint)> }

// A group's first bar picks its color, so it tends to keep that as other groups come and go.
pub fn Tints.new(groups: [Group], is_decorated: Bool) -> Tints {
  set_tint = if is_decorated { Tint.decorated } else { Tint.mint }
  var tinted = List<(Group, Tint)>()
  for group in groups {
    first = (group.bars[0].from + group.bars[0].to) % 4
    choices = moving_tints[first..] + moving_tints[..first] + spare_tints[..]
    unused = choices.first_where(choice => tinted.all(((_, used)) => used != choice))
    tinted.push((group, if group.is_set { set_tint } else { unused else choices[0] }))
  }

  Tints { groups: tinted }
}

pub fn Tints.of_bar(self, bar: Bar) -> Tint {
  for (group, tint) in @groups {
    if group.bars.has(bar) { return tint }
  }

  :bare
}

// A panel is tinted once all of its corners belong to one group.
pub fn Tints.of_panel(self, corners: [Size]) -> Tint {
  for (group, tint) in @groups {
    if corners.all(corner => group.bars.any(bar => bar.ends_at(corner))) { return tint }
  }

  :bare
}
