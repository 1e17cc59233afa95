// What the buttons do. Each first calls off any brace that's half piped.
import ./game
import ./scene/touch

pub fn open(number: Size) {
  touch.cancel()
  game.open(number)
}

pub fn let_go_or_hold() {
  touch.cancel()
  if game.is_let_go { game.hold() } else { game.let_go() }
}
