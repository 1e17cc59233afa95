// An arrangement of rooms and roofs, before anything is measured. A building is a row of bays with
// a post on each side. Levels are counted up from 0, which is the snow.
import ./dice { Dice }
import ./names { Kind }

// Each gumdrop of a ridge is so many hundredths of the way across its roof, and of the way up. A
// roof that leans goes on from there to a gumdrop of its taller neighbor. It would like to be
// `width` millimeters wide, so that its gumdrops aren't crowded.
pub table Style | leans: Bool | width: Int | ridge: List<(Int, Int)> {
  lean_to       | true        | 150        | []
  mansard       | true        | 180        | [(28, 85)]
  gable         | false       | 160        | [(50, 100)]
  hip           | false       | 220        | [(25, 100), (75, 100)]
  gambrel       | false       | 260        | [(15, 60), (50, 100), (85, 60)]
  dome          | false       | 330        | [(7, 55), (33, 100), (67, 100), (93, 55)]
}

// It rests on the posts from `left` to `right`. An open one is part of the room under it.
pub data Roof { left: Int, right: Int, level: Int, style: Style, is_open: Bool }

// An arched ceiling has a gumdrop in its middle.
pub data Room { bay: Int, floor: Int, ceiling: Int, is_arched: Bool = false }

// The porch is the bay that has the door.
pub data Layout { bays: Int, porch: Int, rooms: List<Room> = [], roofs: List<Roof> = [] }

pub fn Layout.new(kind: Kind, seed: Int) -> Layout {
  var dice = Dice(seed)
  bays = match kind {
    :cottage => dice.one_of([1, 2, 2, 2, 3])
    :manor => dice.between(2, 3)
    :palace => dice.one_of([2, 3, 3, 3, 4])
  }

  var layout = Layout { bays, porch: dice.between(0, bays - 1) }, left = 0
  while left < bays {
    right = if left + 2 <= bays and dice.one_in(3) { left + 2 } else { left + 1 }
    level = dice.one_of(if kind == :cottage { [1, 1, 1, 2, 2, 3] } else { [1, 2, 2, 2, 3, 3] })
    for bay in left..right { layout.add_rooms(bay, level, edit dice) }
    style = dice.one_of(Style.all)
    is_open = right == left + 1 and not style.leans and dice.one_in(5)
    layout.roofs.push(Roof { left, right, level, style, is_open })
    left = right
  }

  layout
}

// Now and then a floor is left out, for a tall hall.
fn Layout.add_rooms(edit self, bay: Int, levels: Int, edit dice: Dice) {
  var floor = 0
  while floor < levels {
    ceiling = if floor + 2 <= levels and dice.one_in(5) { floor + 2 } else { floor + 1 }
    @rooms.push(Room { bay, floor, ceiling, is_arched: ceiling < levels and dice.one_in(5) })
    floor = ceiling
  }
}

pub fn Layout.top_level(self) -> Int {
  @roofs.map(roof => roof.level).max() else panic("a layout has a roof")
}

// A post has a gumdrop wherever a floor or a ceiling meets it.
pub fn Layout.has_gumdrop(self, post: Int, level: Int) -> Bool {
  @rooms.any(
    room => (post == room.bay or post == room.bay + 1)
      and (level == room.floor or level == room.ceiling)
  )
}

// Whether this is the top right corner of a room that has only four.
pub fn Layout.closes_a_room(self, post: Int, level: Int) -> Bool {
  @rooms.has(Room { bay: post - 1, floor: level - 1, ceiling: level })
    and not @rooms.any(
      room => room.bay == post - 1 and room.ceiling == level - 1 and room.is_arched
    )
    and @open_roof_over(post - 1, level) is none
}

pub fn Layout.open_roof_over(self, bay: Int, level: Int) -> Roof? {
  @roofs.first_where(roof => roof.is_open and roof.left == bay and roof.level == level)
}
