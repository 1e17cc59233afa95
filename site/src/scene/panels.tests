// The rules keep a brace's middle line off the windows. This holds all that's drawn to that.
import test_tabs { BoundingBox, BrowserTab, css, open_tab, wait }
import vectors { vec2 }
import ../playing { boxes_of, figures, open_house, pipe }
import ../rules/frame { Bar }
import ../rules/house { name_of }
import ../rules/houses { houses }
import ../rules/referee { Referee }
import ../rules/samples { bar, random_bracings, sample_houses }
import ./pose { Spot }

with test_tabs

// Half the width of a line of icing with its shadow, and of a window's frame.
const icing_reach = 6.5
const frame_reach = 2.0

data Pane { box: BoundingBox, is_round: Bool }

fn panes_on(tab: BrowserTab) -> List<Pane> {
  boxes_of(tab, ".glass, .door")
    .map(box => Pane { box, is_round: (box.width - box.height).abs() < 0.1 })
}

fn Pane.distance_to(self, spot: Spot) -> F64 {
  half = vec2(@box.width, @box.height) / 2.0
  offset = (spot - vec2(@box.x, @box.y) - half).abs()
  gap = if @is_round {
    offset.length() - half.x
  } else {
    (offset - half).max(vec2(0.0, 0.0)).length()
  }

  gap - frame_reach
}

fn expect_clear(panes: [Pane], house: House, brace: Bar) {
  (start, end) = (spot_of(house.joints[brace.from].at), spot_of(house.joints[brace.to].at))
  for step in 0..=500 {
    for pane in panes {
      expect pane.distance_to(start.mix(end, F64(step) / 500.0)) >= icing_reach
    }
  }
}

fn still_tab(house: House) -> BrowserTab {
  tab = open_tab("/")
  tab.set_reduced_motion(true)
  open_house(tab, house.name)
  tab
}

test "LR in the keep is accepted, and isn't drawn over a window's corner" {
  set_time_limit(120s)
  tab = still_tab(houses[10])
  pipe(tab, "JR LR OR QS ST")
  expect figures(tab) == "1 free motion | 3 cm of icing left"
  expect_clear(panes_on(tab), houses[10], bar("LR"))
}

test "no brace that's allowed reaches a window as it's drawn, and nor does a tag" {
  set_time_limit(240s)
  house = sample_houses[each(0..sample_houses.size)]
  tab = still_tab(house)
  panes = panes_on(tab)
  for brace in (Referee { house }).legal_braces() { expect_clear(panes, house, brace) }

  bracing = random_bracings(house, 60).max_by(sample => sample.wasted().size)
    else panic("every house can be piped")
  pipe(tab, bracing.braces.map(name_of).join(" "))

  // A red glow is wider, and a held house may still be shaking, so the windows are drawn last.
  expect tab.count(css("#board > :has(> .brace) ~ * .window")) == house.windows.size
  if bracing.wasted().is_empty() { return }
  for tag in boxes_of(tab, ".tag rect") {
    radius = tag.height / 2.0
    for step in 0..=20 {
      spot = vec2(tag.x + radius + (tag.width - tag.height) * F64(step) / 20.0, tag.y + radius)
      for pane in panes { expect pane.distance_to(spot) > radius }
    }
  }
}

test "windows are drawn where the rules have them" {
  tab = open_tab("/")
  wait(4s)
  expect tab.attribute(css(".window:has(.door)"), "transform")
    == "matrix(1.000 0.000 0.000 1.000 400.000 520.000)"
  expect tab.attribute(css(".window:has(circle.glass)"), "transform")
    == "matrix(1.000 0.000 0.000 1.000 400.000 288.000)"
}
