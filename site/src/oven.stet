// The oven, where a fresh house is chosen by its size and number.
import icons { Icon }
import locale
import widgets/dialog
import ./commands
import ./doubles
import ./game
import ./progress
import ./rules/fresh/names { BadEntry, Kind, Name, read_number }
import ./totals
import ./village { StarRow }

var is_open = false
var kind = Kind.cottage

pub view Oven() {
  <button
    class="plain oven"
    class.current={game.id is :fresh(_)}
    aria-label="Fresh from the oven"
    aria-describedby="fresh-total"
    aria-haspopup="dialog"
    on.click={doubles.set_open(edit @is_open, true)}
  >
    <Icon name={icons.flame}/>
    <b>"Fresh from the oven"</b>
    <span id="fresh-total">
      <i class="star earned"></i>
      {totals.fresh_stars.with_noun("fresh star", "fresh stars")}
    </span>
  </button>
  if @is_open {
    <dialog.Dialog aria-labelledby="oven-title" on.close={doubles.set_open(edit @is_open, false)}>
      <h2 id="oven-title">"Fresh from the oven"</h2>
      <Order/>
      <Shelf/>
    </dialog.Dialog>
  }
}

// commands.open asks for a double click to count once, which covers closing the oven too.
fn serve(name: Name) {
  @is_open = false
  commands.open(:fresh(name))
}

view Order() {
  var entry = ""
  var refusal: BadEntry? = none

  fn submit() {
    number = read_number(@entry) catch reason {
      @refusal = reason
      Window.focus("oven-number")
      return
    }

    serve(Name { kind: @kind, number })
  }

  fn choose_today() {
    today = locale.local_date(Clock.now()) else panic("the device doesn't know its time zone")
    (@entry, @refusal) = ("{today.day_of_year()}", none)
  }

  <form on.submit={submit()}>
    <fieldset>
      <legend>"Size"</legend>
      for choice in Kind.all {
        <label>
          <input
            type="radio"
            name="size"
            checked={@kind == choice}
            autofocus={@kind == choice}
            on.change={@kind = choice}
          />
          {choice.label}
        </label>
      }
    </fieldset>
    <div class="day">
      <label>
        "Number, from 1 to 366"
        <input
          id="oven-number"
          inputmode="numeric"
          autocomplete="off"
          aria-invalid={@refusal is not none}
          aria-describedby="oven-refusal"
          value={edit @entry}
          on.input={@refusal = none}
        />
      </label>
      <button type="button" on.click={choose_today()}>"Today"</button>
    </div>
    <p id="oven-refusal" role="alert">
      if @refusal is some(reason) { {why_not(reason)} }
    </p>
    <footer>
      <button type="button" on.click={doubles.set_open(edit @is_open, false)}>"Close"</button>
      <button class="primary">"Open"</button>
    </footer>
  </form>
}

table why_not(reason: BadEntry) -> Str {
  :blank        => "The number is blank. Enter one from 1 to 366, or choose Today."
  :not_digits   => "That isn't a whole number in digits. Enter one from 1 to 366."
  :out_of_range => "No house has that number. They run from 1 to 366."
}

view Shelf() {
  <h3>"Your fresh houses"</h3>
  if totals.fresh_houses.is_empty() {
    <p>"Each one where you have icing or stars will be here."</p>
  }
  <ul class="shelf">
    for name in totals.fresh_houses key name.slug() {
      stars = progress.attempt_on(:fresh(name)).best_stars
      <li>
        <button
          aria-description="{stars} of 3 stars"
          aria-current={game.id == :fresh(name)}
          on.click={serve(name)}
        >
          {name.title()}
          <StarRow stars={stars}/>
        </button>
      </li>
    }
  </ul>
}
