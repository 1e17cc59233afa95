import test_tabs { css, open_tab }
import ../playing { bars_with, pipe }
import ../rules/bracing { Bracing }
import ../rules/fresh/baking { bake }
import ../rules/fresh/names { Kind, Name, every_name }
import ../rules/groups { rigid_groups }
import ../rules/house { bars_named }
import ../rules/houses { houses }
import ../rules/samples { random_bracings }

// There are only so many colors, so a house with too many groups would have to use one twice.
fn expect_true_tints(bracing: Bracing) {
  tints = Tints(rigid_groups(bracing.freedom), false)
  for at, one in bracing.house.sticks {
    tint = tints.of_bar(one)
    for other in bracing.house.sticks[..at] {
      spans = [other.from, other.to].flat_map(end => [Bar(one.from, end), Bar(one.to, end)])
      is_one_piece = spans.all(span => bracing.freedom.holds(span))
      expect (tint != :bare and tints.of_bar(other) == tint) == is_one_piece
    }
  }
}

test "two sticks share a tint just if they can only move as one piece" {
  set_time_limit(120s)
  for bracing in random_bracings(houses[each(0..houses.size)], 20) { expect_true_tints(bracing) }
}

test "that holds in every fresh house too" {
  set_time_limit(120s)
  kind = each(Kind.all)
  for name in every_name.filter(name => name.kind == kind) {
    for bracing in random_bracings(bake(name), 1) { expect_true_tints(bracing) }
  }
}

test "a palace with more than seven groups that move has a tint for each" {
  (number, braces) = each((60, "LQ BM JM IM JP"), (150, "LQ NT DT GO JL NR QR"))
  bracing = Bracing.with_braces(bake(Name { kind: :palace, number }), bars_named(braces))
  expect rigid_groups(bracing.freedom).count(group => not group.is_set) == 8
  expect_true_tints(bracing)
}

test "a braced roof is tinted as one piece, and turns mint when the walls are braced too"
    with test_tabs {
  tab = open_tab("/")
  sticks = "AC BD CD CE DF EF"
  expect bars_with(tab, "[data-tint=bare]", sticks) == sticks
  pipe(tab, "CF")
  expect bars_with(tab, "[data-tint=sky]", sticks) == "CD CE DF EF"
  expect tab.count(css(".glaze[data-tint=sky]")) == 1
  pipe(tab, "AD")
  expect bars_with(tab, "[data-tint=mint]", sticks) == sticks
}

test "the mill's cap and its three sails each have a tint of their own" with test_tabs {
  tab = open_tab("/")
  tab.click("Sugar Mill")
  sticks = "AC BD CD CE DE EF EG FG EH EI HI EJ EK JK"
  groups = Tint.all.map(tint => bars_with(tab, "[data-tint={tint.name}]", sticks))
  expect groups.filter(group => group != "").sorted()
    == ["AC BD", "CD CE DE", "EF EG FG", "EH EI HI", "EJ EK JK"]
}
