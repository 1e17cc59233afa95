// A house with its icing. This is where the puzzle's rules are kept.
//
// A brace gets onto a house in two ways. A player calls `pipe`, which swaps the brace for any that
// it crosses, or gives a `Refusal`. Saved games and hints call `add`, which never takes one off.
import ./frame { Bar }
import ./freedom { Freedom }
import ./house { House }
import ./motion {
  Motion, is_rigid, is_spare, motion_count, stays_put, stops_nothing, wastes_nothing,
}
import ./piping {
  Refusal, crosses_nothing, has_room, icing_in, may_add, may_pipe, refund, uncrossed,
}
import ./proofs/counting
import ./proofs/refunds

pub type Bracing {
  pub readonly house: House,
  pub readonly braces: List<Bar>,
  // How the house can move with no icing, and with the icing that it has.
  pub readonly bare: Freedom,
  pub readonly freedom: Freedom,
}
  claim @bare.joints == @house.joints and @bare.bars == @house.sticks
  claim @freedom.joints == @house.joints and @freedom.bars == @house.sticks + @braces
  claim @freedom.count() >= @bare.count() - @braces.size
  claim every brace in @braces { brace.to < @house.joints.size }
  // The bag is never overdrawn.
  claim @braces.sum(brace => @house.cost(brace)) <= @house.bag
  // Each brace joins two gumdrops that no stick does, and runs over no other gumdrop.
  claim every brace in @braces { brace.from != brace.to and not @house.sticks.has(brace) }
  claim every brace in @braces {
    every joint in 0..@house.joints.size { not @house.runs_over(brace, joint) }
  }
  // No brace covers a window, crosses another brace, or is piped twice.
  claim every brace in @braces {
    every window in @house.windows { not window.blocks(brace.segment(@house.joints)) }
  }
  claim every later in 0..@braces.size {
    every earlier in 0..later {
      @braces[earlier] != @braces[later]
        and not @house.are_crossed(@braces[earlier], @braces[later])
    }
  }

pub fn Bracing.new(house: House) -> Bracing {
  claim result.house == house and result.braces.is_empty()

  bare = Freedom(house.joints).with_bars(house.sticks)
  Bracing { house: copy house, braces: [], bare, freedom: bare }
}

// Adds each of these braces that the rules allow. They may have been saved by an older page.
pub fn Bracing.with_braces(house: House, braces: [Bar]) -> Bracing {
  claim result.house == house
  claim every brace in result.braces { braces.has(brace) }

  // Icing that was piped by the rules all comes back.
  spec are_legal = every at, brace in braces { may_add(house, braces[..at], brace) }
  claim if are_legal { result.braces == braces }

  var bracing = Bracing(house)
  for at, brace in braces {
    // While the braces are legal, none has been refused.
    invariant if are_legal { bracing.braces == braces[..at] }

    if brace.to < house.joints.size and bracing.can_add(brace) { bracing.add(brace) }
  }

  bracing
}

// So a house's icing all comes back, whatever was piped and nibbled before it was saved.
pub proof fn any_icing_can_be_piped_again(bracing: Bracing) {
  claim every at, brace in bracing.braces { may_add(bracing.house, bracing.braces[..at], brace) }
}

pub fn Bracing.free_motions(self) -> Size {
  // The count is the true one, however the house came by its braces.
  claim result == motion_count(@house.joints, @house.sticks + @braces)

  @freedom.count()
}

pub fn Bracing.fewest_braces(self) -> Size {
  claim result == motion_count(@house.joints, @house.sticks)

  @bare.count()
}

pub fn Bracing.icing_used(self) -> Int { @braces.sum(brace => @house.cost(brace)) }

pub fn Bracing.icing_left(self) -> Int { @house.bag - @icing_used() }

pub fn Bracing.passes(self) -> Bool {
  // A house passes just if no joint can move while every stick and brace keeps its length.
  claim result == is_rigid(@house.joints, @house.sticks + @braces)

  // What the page calls the fewest braces can't be beaten.
  claim if result { @braces.size >= @fewest_braces() }

  @free_motions() == 0
}

pub fn Bracing.loose_joints(self) -> List<Size> {
  // A gumdrop is called loose just if it can move, however little.
  claim every joint in 0..@house.joints.size {
    result.has(joint) == not stays_put(@house.joints, @house.sticks + @braces, joint)
  }

  // A house that sags always has something to show for it, and one that stands never does.
  claim result.is_empty() == @passes()

  var loose = List<Size>()
  for joint in 0..@house.joints.size {
    if @freedom.can_move(joint) { loose.push(joint) }
  }

  loose
}

pub fn Bracing.is_wasted(self, at: Size) -> Bool {
  require at < @braces.size

  // A brace is called wasted just if removing it frees no motion.
  claim result == is_spare(@house.joints, @house.sticks, @braces, at)

  @bare.with_bars(all_but(at, @braces)).holds(@braces[at])
}

pub fn Bracing.wasted(self) -> List<Bar> {
  claim result
    == range_list(0, @braces.size)
      .filter(at => is_spare(@house.joints, @house.sticks, @braces, at))
      .map(at => @braces[at])
  claim result.is_empty() == wastes_nothing(@house.joints, @house.sticks, @braces)

  var wasted = List<Bar>()
  for at, brace in @braces {
    if @is_wasted(at) { wasted.push(brace) }
  }

  wasted
}

pub fn Bracing.crossed_by(self, brace: Bar) -> List<Bar> {
  require brace.to < @house.joints.size

  // The page marks and names these, so they're just the braces that a swap takes.
  claim every other in result { @braces.has(other) and @house.are_crossed(other, brace) }
  claim every other in @braces { result.has(other) == @house.are_crossed(other, brace) }

  @braces.filter(other => @house.are_crossed(other, brace))
}

fn Bracing.clear_of(self, brace: Bar) -> List<Bar> {
  claim result == uncrossed(@house, @braces, brace)

  @braces.filter(other => not @house.are_crossed(other, brace))
}

// Why a player can't pipe this brace, if they can't.
pub fn Bracing.refusal(self, brace: Bar) -> Refusal? {
  require brace.to < @house.joints.size

  // Every legal brace is accepted, and any other is refused for a reason that's true.
  claim (result is none) == may_pipe(@house, @braces, brace)
  claim if result is some(reason) { reason.is_true_of(brace, @house, @braces) }

  // What's in the brace's way is blamed before the bag or the count is.
  claim if result is some(:bag_too_low | :count_would_rise) {
    has_room(@house, brace) and not @braces.has(brace)
  }

  // A brace that crosses nothing is judged alike, whoever asks for it.
  claim if crosses_nothing(@house, @braces, brace) {
    (result is none) == may_add(@house, @braces, brace)
  }

  proof refunds.a_swap_splits_the_icing(@house, @braces, brace)
  if brace.from == brace.to { return :one_gumdrop }
  if @house.sticks.has(brace) { return :on_a_stick }
  if @braces.has(brace) { return :already_piped }
  if @house.window_in_way(brace) is some(window) { return :window_in_way(window) }
  if @house.gumdrop_in_way(brace) is some(joint) { return :gumdrop_in_way(joint) }
  kept = @clear_of(brace)
  if kept.sum(other => @house.cost(other)) + @house.cost(brace) > @house.bag { return :bag_too_low }
  prove may_add(@house, kept, brace)

  // Only a swap can raise the count, so no other brace has its motions worked out here.
  if kept.size == @braces.size { return none }
  if @bare.with_bars(kept + [brace]).count() > @free_motions() { :count_would_rise } else { none }
}

// The player's move, which puts a brace in place of any that it crosses.
pub fn Bracing.pipe(edit self, brace: Bar) fails Refusal {
  claim @house == old @house
  claim succeeds == old may_pipe(@house, @braces, brace)
  claim if fails reason { reason.is_true_of(brace, @house, @braces) }

  // A swap happens whole or not at all.
  claim if fails {
    identical(self, old self)
  } else {
    @braces == old uncrossed(@house, @braces, brace) + [brace]
  }

  // The count of free motions never rises, so piping never brings down a house that stood.
  claim @free_motions() <= old @free_motions()
  claim if old @passes() { @passes() }

  // A brace that crosses nothing lowers it by one, unless that brace is refused or stops nothing.
  spec is_idle = old stops_nothing(@house.joints, @house.sticks + @braces, brace)
  claim if old crosses_nothing(@house, @braces, brace) {
    @free_motions() == old @free_motions() - Int(succeeds and not is_idle)
  }

  // Nobody loses a brace that the new one doesn't cross, or a centimeter of one that it does.
  claim every other in old @braces { @braces.has(other) or @house.are_crossed(other, brace) }
  claim if succeeds {
    icing_in(@house, @braces)
      == old icing_in(@house, @braces) - old refund(@house, @braces, brace) + @house.cost(brace)
  }

  if @refusal(brace) is some(refusal) { fail refusal }
  proof refunds.a_swap_splits_the_icing(@house, @braces, brace)
  kept = @clear_of(brace)
  if kept.size < @braces.size {
    @freedom = @bare.with_bars(kept)
    @braces = kept
  }

  @add(brace)
}

pub fn Bracing.can_add(self, brace: Bar) -> Bool {
  require brace.to < @house.joints.size
  claim result == may_add(@house, @braces, brace)

  not @braces.any(other => @house.are_crossed(other, brace)) and @refusal(brace) is none
}

// Puts a brace beside the others.
pub fn Bracing.add(edit self, brace: Bar) {
  proved require may_add(@house, @braces, brace)
  claim @house == old @house and @braces == old @braces + [brace]

  // The count of free motions never rises when a brace is added.
  claim @free_motions() <= old @free_motions()

  // It falls by one, unless the brace stops nothing.
  spec is_idle = old stops_nothing(@house.joints, @house.sticks + @braces, brace)
  claim @free_motions() == old @free_motions() - Int(not is_idle)

  @braces.push(brace)
  @freedom = @freedom.with_bar(brace)
}

pub fn Bracing.nibble(edit self, at: Size) {
  require at < @braces.size
  claim @house == old @house and @braces == (old @braces).without(at)

  // Someone who nibbles a brace that the page calls wasted never brings their house down.
  claim if old @passes() and old @is_wasted(at) { @passes() }

  // In any house, nibbling a wasted brace leaves the count as it was. Any other frees one motion.
  spec was_spare = old is_spare(@house.joints, @house.sticks, @braces, at)
  claim @free_motions() == old @free_motions() + Int(not was_spare)

  proof counting.removing_a_brace(@house.joints, @house.sticks, @braces, at)
  _ = @braces.remove(at)
  @freedom = @bare.with_bars(@braces)
}

fn all_but(at: Size, bars: [Bar]) -> List<Bar> { bars[..at] + bars[at + 1..] }
