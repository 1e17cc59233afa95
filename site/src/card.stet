// The recipe card beside the house, with its figures and its buttons.
import icons { Icon }
import ./commands { Command }
import ./doubles
import ./game
import ./links { Copier }
import ./rules/fresh/names { Name }
import ./rules/stars { Goal }
import ./scene/sweets { LooseMark }

pub view Card() {
  <section class="recipe" aria-label="Recipe card">
    <hgroup>
      <h2>{game.bracing.house.name}</h2>
      <p>{game.bracing.house.story}</p>
    </hgroup>
    <div class="figures">
      <Motions/>
      <Bag/>
    </div>
    <Goals/>
    <Key/>
    if game.id is :fresh(name) { <CopyLink name={name} key={name.slug()}/> }
    <div class="tools">
      <Tool command={:undo}><Icon name={icons.undo_2}/></Tool>
      <Tool command={:redo}><Icon name={icons.redo_2}/></Tool>
      <Tool command={:start_over}><Icon name={icons.cookie}/></Tool>
      <Tool command={:hint}><Icon name={icons.lightbulb}/></Tool>
    </div>
    <Buttons/>
  </section>
}

view Motions() {
  free = game.bracing.free_motions()

  <div class="figure" class.done={free == 0}>
    <p id="motions">
      <b>{free}</b> if free == 1 { " free motion" } else { " free motions" }
    </p>
    <div class="pips">
      for pip in 0..game.bracing.fewest_braces() { <span class.free={pip < free}></span> }
    </div>
  </div>
}

view Bag() {
  left = game.bracing.icing_left()

  <div class="figure">
    <p id="bag"><b>{left}</b>" cm of icing left"</p>
    <div class="bag"><span style.width="{100 * left / game.bracing.house.bag}%"></span></div>
  </div>
}

view Goals() {
  bracing = game.bracing

  <ul class="goals" aria-label="Goals">
    for goal in Goal.all {
      is_met = game.is_let_go and goal.is_met(bracing)
      <li class.met={is_met}>
        <i class="star" class.earned={is_met}></i>
        match goal {
          :stands => <span>"Make it stand"</span>
          :fewest_braces => {
            <span>"Use just {bracing.fewest_braces()} braces"</span>
            <small>"{bracing.braces.size} piped"</small>
          }
          :least_icing => {
            <span>"Use just {bracing.house.least_icing()} cm"</span>
            <small>"{bracing.icing_used()} used"</small>
          }
        }
      </li>
    }
  </ul>
}

view Key() {
  <ul class="key" aria-label="What the colors and marks mean">
    <li><i></i>"Floppy"</li>
    <li><i class="pastels"></i>"Rigid, but moves"</li>
    <li><i data-tint="mint"></i>"Set firm"</li>
    <li><i class="spare"></i>"Wasted icing"</li>
    <li><svg viewBox="-21 12 42 21" aria-hidden="true"><LooseMark/></svg>"Loose: it can move"</li>
  </ul>
}

type Copying = not_asked | copied | refused

view CopyLink(name: Name) {
  var copying = Copying.not_asked

  action copy_link() {
    skip if running

    @copying = :not_asked
    answer = await Copier.put(links.address_of(name))
    @copying = if answer is :copied { :copied } else { :refused }
  }

  <div class="link-row">
    <button class="ghost" on.click={copy_link()}><Icon name={icons.link}/>"Copy link"</button>
    <p role="status">
      match @copying {
        :not_asked => {}
        :copied => "Copied. Send it to a friend!"
        :refused => "The browser won't copy it, so here it is."
      }
    </p>
    if @copying == :refused {
      <textarea
        aria-label="Link to this house"
        readonly
        rows="1"
        value={links.address_of(name)}
      ></textarea>
    }
  </div>
}

view Tool(command: Command, children: view()) {
  <button
    class="ghost"
    disabled={not commands.is_available(command)}
    on.click={commands.run(command)}
  >
    children()
    {command.label}
  </button>
}

view Buttons() {
  <div class="buttons">
    <button
      class="main"
      class.primary={not game.stands}
      class.ready={game.bracing.passes() and not game.is_let_go}
      on.click={
        doubles.count_once()
        commands.run(:let_go)
      }
    >
      if game.is_let_go { "Keep piping" } else { "Let go" }
    </button>
    if game.stands {
      <button class="main primary" on.click={commands.open(game.id.next())}>"Next house"</button>
    }
  </div>
}
