// The rules keep a brace's middle line off the windows. This holds all that's drawn to that.
import test_tabs { BoundingBox, BrowserTab, open_tab }
import vectors { vec2 }
import ../playing { boxes_of, figures, pipe }
import ../rules/frame { Bar }
import ../rules/houses { houses }
import ../rules/samples { bar }
import ./pose { Spot }

with test_tabs

// Half the width of a line of icing with its shadow, and of a window's frame.
const icing_reach = 6.5
const frame_reach = 2.0

data Pane { box: BoundingBox, is_round: Bool }

fn panes_on(tab: BrowserTab) -> List<Pane> {
  boxes_of(tab, ".glass, .door")
    .map(box => Pane { box, is_round: (box.width - box.height).abs() < 0.1 })
}

fn Pane.distance_to(self, spot: Spot) -> F64 {
  half = vec2(@box.width, @box.height) / 2.0
  offset = (spot - vec2(@box.x, @box.y) - half).abs()
  gap = if @is_round {
    offset.length() - half.x
  } else {
    (offset - half).max(vec2(0.0, 0.0)).length()
  }

  gap - frame_reach
}

fn expect_clear(panes: [Pane], house: House, brace: Bar) {
  (start, end) = (spot_of(house.joints[brace.from].at), spot_of(house.joints[brace.to].at))
  for step in 0..=500 {
    for pane in panes {
      expect pane.distance_to(start.mix(end, F64(step) / 500.0)) >= icing_reach
    }
  }
}

fn still_tab(house: House) -> BrowserTab {
  tab = open_tab("/")
  tab.set_reduced_motion(true)
  tab.click(house.name)
  tab
}

test "LR in the keep is accepted, and isn't drawn over a window's corner" {
  set_time_limit(120s)
  tab = still_tab(houses[10])
  pipe(tab, "JR LR OR QS ST")
  expect figures(tab) == "1 free motion | 3 cm of icing left"
  expect_clear(panes_on(tab), houses[10], bar("LR"))
}
