// What the buttons do. Each first calls off any brace that's half piped.
import ./game
import ./scene/touch

pub fn open(number: Size) {
  touch.cancel()
  game.open(number)
}
