import ./house { bars_named }
import ./referee { Referee, every_pair }
import ./samples { bar, cottage_with, sample_houses }

test "a house passes once its last motion is stopped" {
  expect ["", "AE", "DH", "AE DH"].map(braces => cottage_with(braces).free_motions())
    == [2, 1, 1, 0]
  expect cottage_with("AE DH").passes()
  expect not cottage_with("AE AB").passes()
}

test "a brace takes its length in icing, and nibbling gives that back" {
  var bracing = cottage_with("AE DH")
  expect bracing.icing_used() == 50 + 34 and bracing.icing_left() == 34
  bracing.nibble(0)
  expect bracing.icing_left() == 84 and bracing.free_motions() == 1
}

test "each mistake has its own refusal" {
  bracing = cottage_with("AE")
  expect bracing.refusal(bar("DD")) == :one_gumdrop
  expect bracing.refusal(bar("ED")) == :on_a_stick
  expect bracing.refusal(bar("EA")) == :already_piped
  expect bracing.refusal(bar("BF")) == :window_in_way(0)
  expect bracing.refusal(bar("DF")) == :gumdrop_in_way(4)
  for mistake in bars_named("DD ED EA BF DF") { expect not bracing.can_add(mistake) }
}

test "a brace that crosses icing can be piped by a player, but can't be added" {
  bracing = cottage_with("AE")
  expect bracing.crossed_by(bar("BD")) == [bar("AE")]
  expect bracing.refusal(bar("BD")) is none and not bracing.can_add(bar("BD"))
}

test "icing may run over a stick" { expect cottage_with("").refusal(bar("GF")) is none }

test "the bag can be emptied, but not overdrawn" {
  expect cottage_with("AE DH FH").icing_left() == 0
  expect cottage_with("AE DH AB").refusal(bar("FH")) == :bag_too_low
}

test "braces that do one job are all wasted, until one of them is nibbled" {
  var bracing = cottage_with("DH AE FH")
  expect bracing.wasted() == bars_named("DH FH")
  bracing.nibble(0)
  expect bracing.passes() and bracing.wasted().is_empty()
}

test "a brace can be wasted in a house that still moves" {
  expect cottage_with("AB DH").wasted() == bars_named("AB")
}

test "in a house that still moves, nibbling a wasted brace frees nothing, and the other frees one" {
  var bracing = cottage_with("DH FH")
  expect bracing.free_motions() == 1 and bracing.wasted() == bars_named("DH FH")
  bracing.nibble(each(0, 1))
  expect bracing.free_motions() == 1 and bracing.wasted().is_empty()
  bracing.nibble(0)
  expect bracing.free_motions() == 2
}

// Apart from the bag, no rule is about more than two braces.
test "in each house, bare or with any one brace, just what the referee allows can be added" {
  set_time_limit(120s)
  house = sample_houses[each(0..sample_houses.size)]
  (bare, pairs) = (Bracing(house), every_pair(house))
  legal = Referee { house }.legal_braces()
  expect pairs.filter(brace => bare.can_add(brace)) == legal
  for first in legal {
    var bracing = copy bare
    bracing.pipe(first)
    referee = Referee { house, braces: [first] }
    expect bracing.icing_used() == referee.icing_used()
    expect pairs.filter(brace => bracing.can_add(brace)) == referee.legal_braces()
  }
}

// The claims can't show that motion.stet has the right definitions, but this can.
test "the referee agrees on the count, the wasted braces and what moves" (picks: List<u8>) {
  set_time_limit(120s)
  house = sample_houses[each(0..sample_houses.size)]
  referee = Referee.picking(house, picks)
  bracing = Bracing.with_braces(house, referee.braces)
  expect bracing.braces == referee.braces
  expect bracing.free_motions() == referee.free_motions()
  expect bracing.wasted() == referee.wasted()
  moving = referee.moving_joints()
  for joint in 0..house.joints.size { expect bracing.freedom.can_move(joint) == moving.has(joint) }
}

test "a swap takes just what it crosses, which helps to pay for it" {
  var bracing = cottage_with("AE DH FH")
  bracing.pipe(bar("BD"))
  expect bracing.braces == bars_named("DH FH BD") and bracing.icing_left() == 0
}

test "a swap that's refused says why, and takes nothing" {
  for (braces, brace, reason) in [
    ("AF", "CE", Refusal.window_in_way(0)),
    ("AF", "BE", Refusal.on_a_stick),
    ("BG", "DF", Refusal.gumdrop_in_way(4)),
    ("AE DH FH", "FG", Refusal.bag_too_low),
  ] {
    var bracing = cottage_with(braces)
    expect bracing.crossed_by(bar(brace)).size == 1
    expect bracing.pipe(bar(brace)) fails reason
    expect bracing == cottage_with(braces)
  }
}

test "a swap that would raise the count is refused, though nibbling first makes way for it" {
  var bracing = cottage_with("AE DH")
  expect bracing.pipe(bar("BG")) fails Refusal.count_would_rise
  expect bracing.crossed_by(bar("BG")) == bars_named("AE DH")
  expect bracing == cottage_with("AE DH")
  for _ in 0..2 { bracing.nibble(0) }
  bracing.pipe(bar("BG"))
  expect bracing.free_motions() == 1
}

test "from any icing, a player may pipe just what the referee allows, with its result" (
  picks: List<u8>,
) {
  set_time_limit(120s)
  house = sample_houses[each(0..sample_houses.size)]
  referee = Referee.picking(house, picks)
  before = Bracing.with_braces(house, referee.braces)
  for brace in every_pair(house) {
    var bracing = copy before
    bracing.pipe(brace) catch _ {
      expect referee.after_piping(brace) is none and bracing == before
      continue
    }

    after = referee.after_piping(brace) else panic("the referee refuses that")
    expect bracing.braces == after.braces and bracing.free_motions() == after.free_motions()
  }
}
