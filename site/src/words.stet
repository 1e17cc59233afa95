// What the line under the house says.
import ./rules/bracing { Bracing }
import ./rules/frame { Bar }
import ./rules/hints { Hint }
import ./rules/house { Shape, letter, name_of }
import ./rules/piping { Refusal }
import ./rules/stars { stars_for }

pub const not_saved = "Your changes couldn't be saved on this device."
pub const finale = "Every window in the village is lit, and not a drop was wasted. Happy holidays!"

// The last thing that happened, if it's worth a mention.
pub type News =
  | quiet
  | refused(Bar, Refusal)
  | swapped(List<Bar>, Bar)
  | nibbled(Bar)
  | let_go
  | hint(Hint)
  | changed_elsewhere
  | broken_link

pub fn about(news: News, bracing: Bracing, wasted: [Bar]) -> Text {
  match news {
    :refused(brace, refusal) => why_not(brace, refusal, bracing)
    :swapped(crossed, brace) => "Swapped {listed(crossed)} for brace {name_of(brace)}."
    :nibbled(brace) => "Yum. That's {bracing.house.cost(brace)} cm back in the bag."
    :let_go => verdict(bracing)
    :hint(:pipe(brace)) => "Try a brace from {letter(brace.from)} to {letter(brace.to)}."
    :hint(:nibble(brace)) => "The baker would nibble brace {name_of(brace)}."
    :hint(:let_go) => "That can't be bettered. Let go!"
    :changed_elsewhere => "This house's icing was changed in another tab."
    :broken_link => "That link names no house, so here's {bracing.house.name}."
    :quiet if not wasted.is_empty() => about_wasted(wasted)
    :quiet => while_held(bracing)
  }
}

pub fn while_piping(start: Size, has_ring: [Bool]) -> Text {
  if has_ring.has(true) { return "Finish the brace on any gumdrop with a dashed ring." }
  "No brace can start at {letter(start)} just now. Tap it again to stop."
}

pub fn while_aiming(brace: Bar, refusal: Refusal?, bracing: Bracing) -> Text {
  if refusal is some(reason) { return why_not(brace, reason, bracing) }
  crossed = bracing.crossed_by(brace)
  instead = if crossed.is_empty() { "" } else { ", in place of {listed(crossed)}" }
  "Brace {name_of(brace)} takes {bracing.house.cost(brace)} cm of icing{instead}."
}

// As in "AD, CF and DE".
fn listed(braces: [Bar]) -> Text {
  names = braces.map(name_of)
  if names.size < 2 { return names.join("") }
  "{names[..names.size - 1].join(", ")} and {names[names.size - 1]}"
}

// Braces that do one job are each wasted, but only while the others are there.
fn about_wasted(wasted: [Bar]) -> Text {
  if wasted is [only] {
    return "Brace {name_of(only)} stops nothing. Tap it to nibble it off."
  }

  "You can do without any one of the {wasted.size} red braces. Tap one to nibble it."
}

fn verdict(bracing: Bracing) -> Text {
  motions = bracing.free_motions().with_noun("motion", "motions")
  excess = bracing.icing_used() - bracing.house.least_icing()
  match stars_for(bracing) {
    0 => "It sags, with {motions} still free. Arrows mark the loose gumdrops. Tug one."
    1 => "It stands! Nibble a red brace to earn more stars."
    2 => "It stands, on the fewest braces! It can be done with {excess} cm less icing."
    else => "It stands, on the least icing possible. Three stars!"
  }
}

fn while_held(bracing: Bracing) -> Text {
  if bracing.passes() { return "Nothing can move now. Let go!" }
  if bracing.braces.is_empty() { return "Drag from one gumdrop to another to pipe a brace." }
  "{bracing.free_motions().with_noun("motion", "motions")} left to stop. Tap a brace to nibble it off."
}

fn why_not(brace: Bar, refusal: Refusal, bracing: Bracing) -> Text {
  crossed = bracing.crossed_by(brace)
  match refusal {
    :one_gumdrop => "A brace needs two gumdrops."
    :on_a_stick => "There's already a stick there."
    :already_piped => "You've already piped that one."
    :window_in_way(at) => "Icing can't cover a {noun_for(bracing.house.windows[at].shape)}."
    :gumdrop_in_way(joint) => "Gumdrop {letter(joint)} is in the way."
    :count_would_rise => "That swap would leave more free motions. Nibble {listed(crossed)} first."
    :bag_too_low => {
      back = crossed.sum(other => bracing.house.cost(other))
      refund = if crossed.is_empty() {
        ""
      } else {
        ", with only {back} cm back from {listed(crossed)}"
      }

      "That takes {bracing.house.cost(brace)} cm, and the bag has {bracing.icing_left()} cm left{refund}."
    }
  }
}

table noun_for(shape: Shape) -> Str {
  :door => "door"
  else  => "window"
}
