// Every house that can be opened, in the village or from the oven.
import ./fresh/baking { bake }
import ./fresh/names { Name }
import ./house { House }
import ./houses { houses }

// Where a house is in the village's row, counting from 0.
pub type VillageIndex = Size where it < houses.size

pub type HouseId = village(VillageIndex) | fresh(Name)

pub fn HouseId.titled(title: Str) -> HouseId? {
  claim if result is some(id) { id.title() == title }

  if houses.find_where(house => house.name == title) is some(index) { return :village(index) }
  :fresh(try Name.titled(title))
}

pub fn HouseId.title(self) -> Text {
  match self {
    :village(index) => houses[index].name
    :fresh(name) => name.title()
  }
}

pub fn HouseId.house(self) -> House {
  // The card shows the house's name, and the browser saves its icing under the title.
  claim result.name == @title()

  match self {
    :village(index) => houses[index]
    :fresh(name) => bake(name)
  }
}

pub fn HouseId.next(self) -> HouseId {
  match self {
    :village(index) if index + 1 < houses.size => :village(index + 1)
    :village(_) => :fresh(Name { kind: :cottage, number: 1 })
    :fresh(name) => :fresh(name.next())
  }
}
