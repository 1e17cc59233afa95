import widgets/tooltips
import ./card { Card }
import ./game
import ./scene/board { Board }
import ./scene/touch
import ./village { Village }
import ./words

view Page() {
  <div class="page light" on.keydown.escape={touch.cancel()}>
    <header>
      <h1>"Icing Holds It Up"</h1>
    </header>
    <main>
      <div class="stage">
        <Board/>
        <p id="advice" role="status">{what_to_say()}</p>
      </div>
      <Card/>
    </main>
    <Village/>
    <tooltips.Tooltips/>
  </div>
}

fn what_to_say() -> Text {
  if touch.hand.planned() is some(brace) { return words.about_planned(brace, game.bracing) }
  if touch.hand.anchor is not none { return "Finish the brace on any gumdrop that has a ring." }
  words.about(game.news, game.bracing, game.wasted)
}
