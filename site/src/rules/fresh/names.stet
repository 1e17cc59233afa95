// What the fresh houses are called, on their cards and in links.

pub table Kind | label: Str {
  cottage      | "Cottage"
  manor        | "Manor"
  palace       | "Palace"
}

pub const last_number = 366

pub type Number = Int where 1 <= it <= last_number

pub data Name { kind: Kind, number: Number }

pub const every_name: List<Name> =
  Kind.all.flat_map(kind => List.filled_by(last_number, at => Name { kind, number: at + 1 }))

// The browser remembers a house's icing and stars by this.
pub fn Name.title(self) -> Text { "{@kind.label} No. {@number}" }

pub fn Name.titled(title: Str) -> Name? {
  claim if result is some(name) { name.title() == title }

  every_name.first_where(name => name.title() == title)
}

// What follows "?house=" in a link.
pub fn Name.slug(self) -> Text { "{@kind.name}-{@number}" }

pub fn Name.linked(slug: Str) -> Name? {
  // A link never opens a house that it doesn't name.
  claim if result is some(name) { name.slug() == slug }

  every_name.first_where(name => name.slug() == slug)
}

pub fn Name.next(self) -> Name {
  claim result.kind == @kind
  claim result.number == if @number == 366 { 1 } else { @number + 1 }

  Name { kind: @kind, number: @number % last_number + 1 }
}

pub type BadEntry = blank | not_digits | out_of_range

// Reads what was typed into the oven.
pub fn read_number(entry: Str) -> Number fails BadEntry {
  // Every whole number from 1 to 366 is taken for what it is, and nothing else is taken.
  claim succeeds == (entry.trim().to_int() is some(number) and 1 <= number <= 366)
  claim if succeeds { entry.trim().to_int() == result }

  text = entry.trim()
  if text.is_empty() { fail BadEntry.blank }
  number = text.to_int() else {
    fail if text.bytes.all(byte => byte.is_digit()) { BadEntry.out_of_range } else { :not_digits }
  }

  Number.of(number) else fail BadEntry.out_of_range
}
