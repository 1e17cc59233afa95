// The puzzle's rules over again, slowly and plainly, for tests to compare with. It reads a house's
// plan, and must never call the code that it checks.
import ./frame { Bar }
import ./geometry { Point }
import ./house { House, Opening }

// Motions are counted modulo this prime.
pub const prime = 2_147_483_647

pub data Referee { house: House, braces: List<Bar> = [] }

// Each pick chooses among the braces that are still legal, so none is spent on a refusal.
pub fn Referee.picking(house: House, picks: [u8]) -> Referee {
  var referee = Referee { house: copy house }
  for pick in picks {
    legal = referee.legal_braces()
    if legal.is_empty() { break }
    referee.braces.push(legal[pick % legal.size])
  }

  referee
}

pub fn Referee.allows(self, brace: Bar) -> Bool {
  if brace.from == brace.to or @bars().has(brace) { return false }
  line = line_of(@house, brace)
  for at, joint in @house.joints {
    if at != brace.from and at != brace.to and line.distance_to(joint.at) <= 20.0 { return false }
  }

  not @house.windows.any(window => line.covers(window))
    and not @braces.any(other => do_touch(@house, other, brace))
    and @icing_used() + icing_for(@house, brace) <= @house.bag
}

pub fn Referee.legal_braces(self) -> List<Bar> {
  every_pair(@house).filter(brace => @allows(brace))
}

pub fn Referee.crossed_by(self, brace: Bar) -> List<Bar> {
  @braces.filter(other => do_touch(@house, other, brace))
}

pub fn Referee.cleared_for(self, brace: Bar) -> Referee {
  Referee {
    house: copy @house,
    braces: @braces.filter(other => not do_touch(@house, other, brace)),
  }
}

// The house once a player has piped this brace in place of any that it crosses, if they may.
pub fn Referee.after_piping(self, brace: Bar) -> Referee? {
  cleared = @cleared_for(brace)
  if not cleared.allows(brace) { return none }
  after = cleared.with_brace(brace)
  if after.free_motions() > @free_motions() { none } else { after }
}

pub fn Referee.legal_swaps(self) -> List<Bar> {
  every_pair(@house)
    .filter(brace => not @crossed_by(brace).is_empty() and @after_piping(brace) is not none)
}

pub fn Referee.icing_used(self) -> Int { @braces.sum(brace => icing_for(@house, brace)) }

pub fn Referee.with_brace(self, brace: Bar) -> Referee {
  Referee { house: copy @house, braces: copy @braces + [brace] }
}

pub fn Referee.without(self, brace: Bar) -> Referee {
  Referee { house: copy @house, braces: @braces.filter(other => other != brace) }
}

pub fn Referee.bars(self) -> List<Bar> { copy @house.sticks + @braces }

// Two for each loose gumdrop, less the rank of the rigidity matrix.
pub fn Referee.free_motions(self) -> Int {
  places = places_in(@house)
  var pivots = List<List<Int>>()
  for bar in @bars() {
    var row = row_of(@house, places, bar)
    for pivot in pivots { row = cancel(row, pivot) }
    if row.any(n => n != 0) { pivots.push(row) }
  }

  2 * @house.joints.count(joint => not joint.is_stuck) - pivots.size
}

pub fn Referee.wasted(self) -> List<Bar> {
  motions = @free_motions()
  @braces.filter(brace => @without(brace).free_motions() == motions)
}

// Whether it stands, whether it does so with no waste, and whether on as little icing as the
// recipe.
pub fn Referee.goals(self) -> [Bool; 3] {
  stands = @free_motions() == 0
  [stands, stands and @wasted().is_empty(), stands and @excess_icing() <= 0]
}

pub fn Referee.excess_icing(self) -> Int {
  @icing_used() - @house.recipe.sum(brace => icing_for(@house, brace))
}

// A gumdrop can move if sticking it down would stop a motion.
pub fn Referee.moving_joints(self) -> List<Int> {
  motions = @free_motions()
  List.filled_by(@house.joints.size, joint => Int(joint)).filter(joint => {
    var pinned = copy self
    pinned.house.joints[joint].is_stuck = true
    pinned.free_motions() < motions
  })
}

// This includes each gumdrop with itself.
pub fn every_pair(house: House) -> List<Bar> {
  var pairs = List<Bar>()
  for to in 0..house.joints.size {
    for from in 0..=to { pairs.push(Bar { from, to }) }
  }

  pairs
}

pub fn icing_for(house: House, brace: Bar) -> Int {
  (line_of(house, brace).length() / 10.0).round().to_int() else panic("a length is a number")
}

// Two braces that lie along each other don't count, since one of them runs over a gumdrop.
pub fn do_touch(house: House, one: Bar, other: Bar) -> Bool {
  if [one.from, one.to].any(end => end == other.from or end == other.to) { return false }
  line_of(house, one).meets(line_of(house, other))
}

pub data Line { x: F64, y: F64, run: F64, rise: F64 }

pub fn line_of(house: House, bar: Bar) -> Line {
  (start, end) = (house.joints[bar.from].at, house.joints[bar.to].at)
  Line { x: F64(start.x), y: F64(start.y), run: F64(end.x - start.x), rise: F64(end.y - start.y) }
}

fn Line.length(self) -> F64 { (@run * @run + @rise * @rise).sqrt() }

pub fn Line.distance_to(self, point: Point) -> F64 {
  (x, y) = (F64(point.x) - @x, F64(point.y) - @y)
  share = ((x * @run + y * @rise) / (@run * @run + @rise * @rise)).clamp(0.0, 1.0)
  Line { ..self, run: x - share * @run, rise: y - share * @rise }.length()
}

fn Line.meets(self, other: Line) -> Bool {
  (x, y) = (other.x - @x, other.y - @y)
  slant = @run * other.rise - @rise * other.run
  slant != 0.0
    and 0.0 <= (x * other.rise - y * other.run) / slant <= 1.0
    and 0.0 <= (x * @rise - y * @run) / slant <= 1.0
}

// No gumdrop is in a window, so a brace that covers a square one meets one of its sides.
pub fn Line.covers(self, window: Opening) -> Bool {
  if window.shape == :round { return @distance_to(window.center) <= F64(window.half_width) }
  (left, top) =
    (F64(window.center.x - window.half_width), F64(window.center.y - window.half_height))
  (width, height) = (F64(2 * window.half_width), F64(2 * window.half_height))
  [top, top + height].any(y => @meets(Line { x: left, y, run: width, rise: 0.0 }))
    or [left, left + width].any(x => @meets(Line { x, y: top, run: 0.0, rise: height }))
}

pub fn places_in(house: House) -> List<(Int, Int)> {
  house.joints.map(joint => (Int(joint.at.x), Int(joint.at.y)))
}

// A bar's row of the rigidity matrix.
pub fn row_of(house: House, places: [(Int, Int)], bar: Bar) -> List<Int> {
  var row = List.filled(2 * places.size, 0)
  for (near, far) in [(bar.from, bar.to), (bar.to, bar.from)] {
    if house.joints[near].is_stuck { continue }
    row[2 * near] = (places[near].0 - places[far].0) % prime
    row[2 * near + 1] = (places[near].1 - places[far].1) % prime
  }

  row
}

pub fn cancel(row: [Int], pivot: [Int]) -> List<Int> {
  lead = pivot.find_where(n => n != 0) else panic("a pivot isn't all zeros")
  if row[lead] == 0 { return row }
  List.filled_by(row.size, at => (row[at] * pivot[lead] - pivot[at] * row[lead]) % prime)
}
