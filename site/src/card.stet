// The recipe card beside the house, with its figures and its buttons.
import icons { Icon }
import ./commands { Command }
import ./doubles
import ./game
import ./rules/stars { Goal }
import ./scene/sweets { LooseMark }

pub view Card() {
  <section class="recipe" aria-label="Recipe card">
    <hgroup>
      <h2>{game.bracing.house.name}</h2>
      <p>{game.bracing.house.story}</p>
    </hgroup>
    <div class="figures">
      <Motions/>
      <Bag/>
    </div>
    <Goals/>
    <Key/>
    <div class="tools">
      <Tool command={:undo}><Icon name={icons.undo_2}/></Tool>
      <Tool command={:redo}><Icon name={icons.redo_2}/></Tool>
      <Tool command={:start_over}><Icon name={icons.cookie}/></Tool>
      <Tool command={:hint}><Icon name={icons.lightbulb}/></Tool>
    </div>
    <Buttons/>
  </section>
}

view Motions() {
  free = game.bracing.free_motions()

  <div class="figure" class.done={free == 0}>
    <p id="motions">
      <b>{free}</b> if free == 1 { " free motion" } else { " free motions" }
    </p>
    <div class="pips">
      for pip in 0..game.bracing.fewest_braces() { <span class.free={pip < free}></span> }
    </div>
  </div>
}

view Bag() {
  left = game.bracing.icing_left()

  <div class="figure">
    <p id="bag"><b>{left}</b>" cm of icing left"</p>
    <div class="bag"><span style.width="{100 * left / game.bracing.house.bag}%"></span></div>
  </div>
}

view Goals() {
  bracing = game.bracing

  <ul class="goals" aria-label="Goals">
    for goal in Goal.all {
      is_met = game.is_let_go and goal.is_met(bracing)
      <li class.met={is_met}>
        <i class="star" class.earned={is_met}></i>
        match goal {
          :stands => <span>"Make it stand"</span>
          :fewest_braces => {
            <span>"Use just {bracing.fewest_braces()} braces"</span>
            <small>"{bracing.braces.size} piped"</small>
          }
          :least_icing => {
            <span>"Use just {bracing.house.least_icing()} cm"</span>
            <small>"{bracing.icing_used()} used"</small>
          }
        }
      </li>
    }
  </ul>
}

view Key() {
  <ul class="key" aria-label="What the colors and marks mean">
    <li><i></i>"Floppy"</li>
    <li><i class="pastels"></i>"Rigid, but moves"</li>
    <li><i data-tint="mint"></i>"Set firm"</li>
    <li><i class="spare"></i>"Wasted icing"</li>
    <li><svg viewBox="-21 12 42 21" aria-hidden="true"><LooseMark/></svg>"Loose: it can move"</li>
  </ul>
}

view Tool(command: Command, children: view()) {
  <button
    class="ghost"
    disabled={not commands.is_available(command)}
    on.click={commands.run(command)}
  >
    children()
    {command.label}
  </button>
}

view Buttons() {
  <div class="buttons">
    <button
      class="main"
      class.primary={not game.stands}
      class.ready={game.bracing.passes() and not game.is_let_go}
      on.click={
        doubles.count_click_once(event)
        commands.run(:let_go)
      }
    >
      if game.is_let_go { "Keep piping" } else { "Let go" }
    </button>
    if game.stands {
      <button
        class="main primary"
        on.click={
          doubles.count_click_once(event)
          commands.open(game.id.next())
        }
      >
        "Next house"
      </button>
    }
  </div>
}
