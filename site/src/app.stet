import widgets/shortcuts
import widgets/toasts
import widgets/tooltips
import ./card { Card }
import ./commands
import ./game
import ./help { Help }
import ./links { BrowserCopier, Copier }
import ./oven { Oven }
import ./progress
import ./rules/stars { stars_for }
import ./scene/aim
import ./scene/board { Board }
import ./scene/touch
import ./totals
import ./village { Village }
import ./words

with Copier = BrowserCopier {}

view Page() {
  var listener = shortcuts.Listener()

  <div
    class="page light"
    on.keydown.escape={touch.cancel()}
    on.keydown={
      if @listener.press(event, commands.bindings) is some(command) { commands.run(command) }
    }
  >
    <header>
      <h1>"Icing Holds It Up"</h1>
      <p id="total">
        <i class="star earned"></i>
        "{totals.village_stars} of {totals.most_village_stars}"
        <span class="sr-only">" stars"</span>
      </p>
      <Help/>
    </header>
    <main>
      <div class="stage">
        <Board/>
        <p id="advice" role="status">{what_to_say()}</p>
      </div>
      <Card/>
    </main>
    <div class="houses">
      <Village/>
      <Oven/>
    </div>
    <tooltips.Tooltips/>
    <toasts.ToastList/>
  </div>
}

task warn_while_unsaved {
  run while progress.has_failed

  while await toasts.show_with_button(words.not_saved, "Try again", kind: :error, duration: 0s) {
    progress.catch_up()
  }
}

fn what_to_say() -> Text {
  if aim.brace is some(brace) { return words.while_aiming(brace, aim.refusal, game.bracing) }
  if aim.anchor is some(start) { return words.while_piping(start, aim.reachable) }
  is_perfect = game.stands and stars_for(game.bracing) == 3
  is_village_done = totals.village_stars == totals.most_village_stars
  if is_perfect and is_village_done and game.id is :village(_) { return words.finale }
  words.about(game.news, game.bracing, game.wasted)
}
