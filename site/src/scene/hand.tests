fn Hand.stroke(edit self, from: Thing, to: Thing) -> Move? {
  @press(from)
  @move_to(to)
  @release()
}

fn Hand.tap(edit self, thing: Thing) -> Move? { @stroke(thing, thing) }

test "a drag or two taps pipe a brace" {
  var hand = Hand()
  expect hand.stroke(:gumdrop(3), :gumdrop(1)) == :pipe(Bar(1, 3))
  expect hand.tap(:gumdrop(2)) is none
  expect hand.tap(:gumdrop(4)) == :pipe(Bar(2, 4))
  expect hand.anchor is none
}

test "a second tap on anything but another gumdrop calls the brace off, and nibbles nothing" {
  var hand = Hand()
  _ = hand.tap(:gumdrop(2))
  expect hand.tap(each(Thing.gumdrop(2), Thing.nothing, Thing.brace(Bar(0, 1)))) is none
  expect hand.anchor is none
}

test "a drag after a stray tap starts where the drag did" {
  var hand = Hand()
  _ = hand.tap(:gumdrop(2))
  expect hand.stroke(:gumdrop(0), :gumdrop(1)) == :pipe(Bar(0, 1))
}

test "a brace is nibbled by a tap, and not by a drag onto it or off it" {
  var hand = Hand()
  brace = Thing.brace(Bar(0, 1))
  expect hand.stroke(:nothing, brace) is none and hand.stroke(brace, :gumdrop(1)) is none
  expect hand.stroke(:gumdrop(2), brace) is none
  expect hand.tap(brace) == :nibble(Bar(0, 1))
}
