// Every house that can be opened, in the village or from the oven.
import ./fresh/baking { bake }
import ./fresh/names { Name }
import ./house { House }
import ./houses { houses }

pub type Place = Size where it < houses.size

pub type HouseId = village(Place) | fresh(Name)

pub fn HouseId.titled(title: Str) -> HouseId? {
  claim if result is some(id) { id.title() == title }

  if houses.find_where(house => house.name == title) is some(place) { return :village(place) }
  :fresh(try Name.titled(title))
}

pub fn HouseId.title(self) -> Text {
  match self {
    :village(place) => houses[place].name
    :fresh(name) => name.title()
  }
}

pub fn HouseId.house(self) -> House {
  // The card shows the house's name, and the browser saves its icing under the title.
  claim result.name == @title()

  match self {
    :village(place) => houses[place]
    :fresh(name) => bake(name)
  }
}

pub fn HouseId.next(self) -> HouseId {
  match self {
    :village(place) if place + 1 < houses.size => :village(place + 1)
    :village(_) => :fresh(Name { kind: :cottage, number: 1 })
    :fresh(name) => :fresh(name.next())
  }
}
