// What the buttons and their keys do. Each first calls off any brace that's half piped.
import widgets/shortcuts
import ./doubles
import ./game
import ./rules/catalog { HouseId }
import ./scene/touch

pub table Command | label: Str               | keys: Str {
  let_go          | "Let go, or keep piping" | "g"
  undo            | "Undo"                   | "mod+z"
  redo            | "Redo"                   | "mod+shift+z"
  start_over      | "Start over"             | "s"
  hint            | "Hint"                   | "h"
}

pub const bindings: List<shortcuts.Command<Command>> =
  Command.all.map(id => shortcuts.Command { id, label: id.label, keys: id.keys })

pub fn is_available(command: Command) -> Bool {
  match command {
    :undo => game.draft.can_undo()
    :redo => game.draft.can_redo()
    :start_over => not game.bracing.braces.is_empty()
    :let_go | :hint => true
  }
}

pub fn run(command: Command) {
  touch.cancel()
  if not is_available(command) { return }
  match command {
    :let_go => if game.is_let_go { game.hold() } else { game.let_go() }
    :undo => game.step_back()
    :redo => game.step_forward()
    :start_over => game.start_over()
    :hint => game.ask_for_hint()
  }
}

pub fn open(id: HouseId) {
  doubles.count_once()
  touch.cancel()
  if id != game.id { game.open(id) }

  // On a phone, the village is a long way below the board.
  Window.scroll_into_view("board")
}
