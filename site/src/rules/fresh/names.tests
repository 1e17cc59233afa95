import ../houses { houses }

test "each of the 1,098 names is found by its title and by its link" {
  expect every_name.size == 1098
  for name in every_name {
    expect Name.titled(name.title()) == name and Name.linked(name.slug()) == name
  }
}

test "a name is written one way on its card, and another in its link" {
  name = Name { kind: :manor, number: 8 }
  expect name.title() == "Manor No. 8" and name.slug() == "manor-8"
}

// Their icing would be saved in one place.
test "no house in the village has a fresh house's title" {
  expect houses.all(house => Name.titled(house.name) is none)
}

test "a link that's nearly a name names no house" {
  slug = each("manor-0", "manor-367", "igloo-8", "manor", "manor-", "-8", "", "manor-8-1")
  expect Name.linked(slug) is none
}

test read_number {
  "1"                    => 1
  "366"                  => 366
  " 08 "                 => 8
  "0"                    => fails :out_of_range
  "367"                  => fails :out_of_range
  "-3"                   => fails :out_of_range
  "99999999999999999999" => fails :out_of_range
  "8.5"                  => fails :not_digits
  "1e2"                  => fails :not_digits
  "eight"                => fails :not_digits
  ""                     => fails :blank
  "  "                   => fails :blank
}
