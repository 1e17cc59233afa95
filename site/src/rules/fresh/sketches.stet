// Draws a building from a seed. Most seeds make a poor one, and seeds.stet lists those that don't.
//
// A change here, or in what this imports, changes the houses that people have saved and shared.
import ../building { Building }
import ../geometry { Millimeters, board_width }
import ../house { Panel }
import ./dice { Dice }
import ./layouts { Layout, Roof, Room }
import ./names { Kind }
import ./windows { glazed }

// These many seeds in a row have the same rooms and roofs, and differ in the details.
pub const seeds_per_layout = 1000

// Lengths are in millimeters.
const ground = 560
const highest_ridge = 100
const widest = 596
const arch_rise = 40
const lean = 9

// A gumdrop's post and level.
type Corner = (Int, Int)

type Sketch {
  layout: Layout,
  gumdrops: List<(Int, Int)> = [],
  corners: Map<Corner, Size> = Map(),
  // The gumdrop in the middle of each arch, by the corner at its left.
  keystones: Map<Corner, Size> = Map(),
}

// It's none if the seed's building can't be put up.
pub fn sketch(kind: Kind, seed: Int) -> Building? {
  layout = Layout(kind, seed / seeds_per_layout)
  var dice = Dice(seed)
  var drawing = Sketch { layout }, panels = List<Panel>()
  drawing.raise_posts(edit dice)
  for room in layout.rooms {
    if layout.open_roof_over(room.bay, room.ceiling) is not none { continue }
    if room.is_arched { drawing.raise_arch(room, edit dice) }
    panels.push(drawing.wall(room, drawing.keystone(room.bay, room.ceiling)))
  }

  for roof in layout.roofs { panels.push(try drawing.raise_roof(roof, edit dice)) }
  var gumdrops = List<(Millimeters, Millimeters)>()
  for (x, y) in drawing.gumdrops {
    gumdrops.push((try Millimeters.of(x), try Millimeters.of(y)))
  }

  glazed(Building(gumdrops, panels), drawing.gumdrop(layout.porch, 0), edit dice)
}

// As in the village, each gumdrop is a little out of true, so that bars seldom line up, and each
// plain room is a parallelogram, so that it shares its wobble with its neighbors.
fn Sketch.raise_posts(edit self, edit dice: Dice) {
  posts = post_places(@layout, edit dice)
  top_level = @layout.top_level()
  (low, high) = [(160, 210), (130, 165), (108, 122)][top_level - 1]
  var y = ground
  for level in 0..=top_level {
    for post, x in posts {
      if not @layout.has_gumdrop(post, level) { continue }
      @corners[(post, level)] = @add(
        if @layout.closes_a_room(post, level) {
          @fourth_corner(post, level)
        } else if level == 0 {
          is_by_door = post == @layout.porch or post == @layout.porch + 1
          (x, if is_by_door { y } else { y + dice.between(-4, 4) })
        } else {
          out_of_true(x, y, edit dice)
        }
      )
    }

    y -= dice.between(low, high)
  }
}

fn post_places(layout: Layout, edit dice: Dice) -> List<Int> {
  var wishes = List<Int>()
  for roof in layout.roofs {
    bays = roof.right - roof.left
    for _ in 0..bays {
      wishes.push(max(roof.style.width / bays, 130) + dice.between(0, 160 / layout.bays))
    }
  }

  width = min(wishes.sum(), widest)
  List.filled_by(
    layout.bays + 1,
    post => (board_width - width) / 2 + wishes[..post].sum() * width / wishes.sum(),
  )
}

fn Sketch.fourth_corner(self, post: Int, level: Int) -> (Int, Int) {
  (left, below, opposite) =
    (@place(post - 1, level), @place(post, level - 1), @place(post - 1, level - 1))
  (left.0 + below.0 - opposite.0, left.1 + below.1 - opposite.1)
}

fn Sketch.raise_arch(edit self, room: Room, edit dice: Dice) {
  (left, right) = (@place(room.bay, room.ceiling), @place(room.bay + 1, room.ceiling))
  place = out_of_true((left.0 + right.0) / 2, (left.1 + right.1) / 2 - arch_rise, edit dice)
  @keystones[(room.bay, room.ceiling)] = @add(place)
}

// A panel's corners go counterclockwise, from its bottom left.
fn Sketch.wall(self, room: Room, top: [Size]) -> Panel {
  left = @up_post(room.bay, room.floor, room.ceiling)
  right = @up_post(room.bay + 1, room.floor, room.ceiling)
  Panel {
    finish: :wall,
    corners: left[..1] + @keystone(room.bay, room.floor) + right + top + left[1..].reversed(),
  }
}

fn Sketch.raise_roof(edit self, roof: Roof, edit dice: Dice) -> Panel? {
  leans_right = @corners.has((roof.right, roof.level + 1))
  var top = @raise_ridge(roof, roof.style.leans and not leans_right, edit dice)
  if roof.style.leans {
    prop = try @corners.get((if leans_right { roof.right } else { roof.left }, roof.level + 1))
    top.insert(if leans_right { 0 } else { top.size }, prop)
  }

  if roof.is_open {
    room = @layout.rooms.last_where(room => room.bay == roof.left) else panic("a bay has no room")
    return @wall(room, top)
  }

  eaves = List.filled_by(roof.right - roof.left + 1, at => @gumdrop(roof.left + at, roof.level))
  Panel { finish: :roof, corners: eaves + top }
}

// Returns its gumdrops from right to left.
fn Sketch.raise_ridge(edit self, roof: Roof, is_mirrored: Bool, edit dice: Dice) -> List<Size> {
  (left, right) = (@place(roof.left, roof.level), @place(roof.right, roof.level))
  (width, eaves) = (right.0 - left.0, (left.1 + right.1) / 2)
  height = min(dice.between(85, 125) + 25 * roof.style.ridge.size, eaves - highest_ridge)
  var ridge = List<Size>()
  for (across, up) in roof.style.ridge {
    x = if is_mirrored { right.0 - width * across / 100 } else { left.0 + width * across / 100 }
    ridge.insert(0, @add(out_of_true(x, eaves - height * up / 100, edit dice)))
  }

  ridge
}

fn out_of_true(x: Int, y: Int, edit dice: Dice) -> (Int, Int) {
  (x + dice.between(-lean, lean), y + dice.between(-lean, lean))
}

fn Sketch.add(edit self, place: (Int, Int)) -> Size {
  @gumdrops.push(place)
  @gumdrops.size - 1
}

fn Sketch.up_post(self, post: Int, floor: Int, ceiling: Int) -> List<Size> {
  List
    .filled_by(ceiling - floor + 1, at => floor + at)
    .filter_map(level => @corners.get((post, level)))
}

fn Sketch.keystone(self, bay: Int, level: Int) -> List<Size> {
  if @keystones.get((bay, level)) is some(keystone) { [keystone] } else { [] }
}

fn Sketch.gumdrop(self, post: Int, level: Int) -> Size {
  @corners.get((post, level)) else panic("no floor meets the post there")
}

fn Sketch.place(self, post: Int, level: Int) -> (Int, Int) { @gumdrops[@gumdrop(post, level)] }
