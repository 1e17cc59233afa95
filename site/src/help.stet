// The button in the header that explains the game.
import icons { Icon }
import widgets/dialog
import widgets/shortcuts
import ./commands
import ./doubles

pub view Help() {
  var is_open = false

  <button
    class="ghost icon"
    aria-label="How to play"
    data-tip="How to play"
    on.click={doubles.set_open(edit @is_open, true)}
  >
    <Icon name={icons.circle_question_mark}/>
  </button>
  if @is_open {
    <dialog.Dialog aria-labelledby="help-title" on.close={doubles.set_open(edit @is_open, false)}>
      <h2 id="help-title" tabindex="-1" autofocus>"How to play"</h2>
      <Steps/>
      <p>
        <b>"Fresh from the oven. "</b>
        "Beside the village, the oven bakes a cottage, a manor and a palace for each day of the year. "
        "Choose a size and a number from 1 to 366, or Today. Fresh stars have their own total. "
        "Copy link lets a friend try the same house, with icing of their own."
      </p>
      <p>
        "With a keyboard, Tab goes to each brace and gumdrop, and Enter taps it. "
        "Once you've let go, the arrow keys tug a gumdrop."
      </p>
      <shortcuts.Sheet commands={commands.bindings}/>
      <footer>
        <button class="primary" on.click={doubles.set_open(edit @is_open, false)}>
          "Back to the house"
        </button>
      </footer>
    </dialog.Dialog>
  }
}

view Steps() {
  <ol>
    <li>
      <b>"Pipe. "</b>
      "The sticks are stiff, but the gumdrops bend. Drag from one gumdrop to another, or tap both. "
      "Icing can run over a stick, but not a window, a door or a gumdrop."
    </li>
    <li>
      <b>"Swap. "</b>
      "Pipe across your own icing, and the new brace takes its place. What it crosses goes back in the bag, "
      "and helps to pay for it. If that would leave more free motions, you'll have to nibble first."
    </li>
    <li>
      <b>"Watch the colors. "</b>
      "A good brace stops one free motion. Sticks that can only move as one piece share a tint, "
      "and turn mint once they can't move at all."
    </li>
    <li>
      <b>"Nibble. "</b>
      "Tap any brace to get its icing back. A red one can go without freeing anything, "
      "though the other red ones may then be needed."
    </li>
    <li>
      <b>"Let go. "</b>
      "If the house sags, a two-way arrow marks each gumdrop that can move, however little. "
      "Tug one to feel the wobble. If the house stands, it earns a star, "
      "with another for the fewest braces, and a third for the least icing."
    </li>
  </ol>
}
