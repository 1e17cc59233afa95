// The board works out for itself what's under the pointer. This holds that to what's drawn there.
import test_tabs { BoundingBox, BrowserTab, css, open_tab, wait }
import ../playing { bars_with, boxes_of, click_at, pipe, point, spot_on, text_of }
import ../rules/house { letter, name_of }
import ../rules/houses { houses }
import ../rules/samples { random_bracings }

with test_tabs

test "the pointer picks the tag or the gumdrop that's drawn under it, on a phone too" {
  set_time_limit(240s)
  house = houses[each(0..houses.size)]
  bracing = random_bracings(house, 60).max_by(sample => sample.wasted().size)
    else panic("every house can be piped")
  tab = open_tab("/")
  tab.set_reduced_motion(true)
  tab.click(house.name)
  pipe(tab, bracing.braces.map(name_of).join(" "))
  for width in [1280, 390] {
    tab.resize(width, 800)
    gumdrops = boxes_of(tab, ".jelly")
    for joint, gumdrop in gumdrops {
      point(tab, gumdrop.x + gumdrop.width / 2.0, gumdrop.y + gumdrop.height / 2.0)
      expect text_of(tab, ".gumdrop:has(.chosen)") == letter(joint)
    }

    for brace in bracing.wasted() { expect_tag_works(tab, name_of(brace)) }
  }
}

// Where a tag overlaps another, or a gumdrop, either may be picked.
fn expect_tag_works(tab: BrowserTab, brace: Str) {
  (tag, targets) =
    (boxes_of(tab, "[data-bar={brace}] .tag rect")[0], boxes_of(tab, ".jelly, .tag rect"))
  for (across, down) in [
    (0.05, 0.5), (0.25, 0.1), (0.25, 0.9), (0.5, 0.5), (0.75, 0.1), (0.75, 0.9), (0.95, 0.5),
  ] {
    spot = BoundingBox {
      x: tag.x + across * tag.width,
      y: tag.y + down * tag.height,
      width: 0.1,
      height: 0.1,
    }

    if targets.count(target => target.overlaps(spot)) > 1 { continue }
    point(tab, spot.x, spot.y)
    expect tab.count(css(".pointed-at[data-bar={brace}]")) == 1
  }
}

// The word "me" is nearer to FS, which is needed, than to its own brace.
test "a click on the words \"eat me\" nibbles the red brace, and not its neighbor" {
  set_time_limit(240s)
  tab = open_tab("/")
  tab.click("Nutcracker Hall")
  pipe(tab, "FS FR FO OR")
  wait(3s)
  click_at(tab, 295.0, 279.0)
  expect bars_with(tab, ".brace", "FS FR FO OR") == "FS FO OR"
}

test "a press on a mark is for its gumdrop, and not for a brace that runs under it" {
  set_time_limit(120s)
  tab = open_tab("/")
  tab.set_reduced_motion(true)
  tab.click("Nutcracker Hall")
  pipe(tab, "FR")
  tab.press("g")
  spot = spot_on(tab, 17)
  click_at(tab, spot.x - 10.0, spot.y + 30.0)
  expect tab.count(css(".brace")) == 1 and tab.is_visible("Gumdrop R, loose")
}
