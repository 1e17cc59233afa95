// The picture of the house, on which the game is played.
import ../game
import ../rules/geometry { board_height, board_width }
import ../rules/house { letter, name_of }
import ../rules/stars { stars_for }
import ./aim
import ./backdrop { AboveSnow, Sky, Snow }
import ./cheer { Sprinkles }
import ./hand { Thing }
import ./nozzle { Nozzle }
import ./panels { Panels, Windows }
import ./sweets { Brace, Gumdrop, Ring, Stick }
import ./tints { Tints }
import ./touch

live house = game.bracing.house

// The candy stripes wait until no brace is wasted, since they'd hide a red one.
live tints = Tints(game.groups, game.stands and game.wasted.is_empty())

pub view Board() {
  live window_in_way: Size? = if aim.refusal is some(:window_in_way(at)) { at } else { none }

  <svg
    id="board"
    viewBox="0 0 {board_width} {board_height}"
    role="group"
    aria-label={@house.name}
    class.let-go={game.is_let_go}
    class.pointing={touch.hand.over != :nothing}
    on.pointerdown={touch.press(event)}
    on.pointermove={touch.follow(event)}
    on.pointerup={touch.release(event)}
    on.pointerleave={touch.leave()}
    on.pointercancel={touch.cancel()}
  >
    <Sky/>
    <Panels house={@house} pose={game.pose} tints={@tints}/>
    <Snow/>
    for stick in @house.sticks key name_of(stick) {
      <Stick bar={stick} pose={game.pose} tint={@tints.of_bar(stick)}/>
    }
    if game.news is :hint(:pipe(brace) | :nibble(brace)) {
      <polyline class="hint" points={game.pose.line(brace)}/>
    }
    <Braces/>

    // No icing can be drawn over these, even while the house shakes.
    <AboveSnow>
      <Windows house={@house} pose={game.pose} is_lit={game.stands} in_way={@window_in_way}/>
    </AboveSnow>
    <Gumdrops/>
    <Piping/>
    if game.stands { <Sprinkles count={30 * stars_for(game.bracing)}/> }
  </svg>
}

view Braces() {
  for brace in game.bracing.braces key name_of(brace) {
    is_wasted = game.wasted.has(brace)
    kind = if is_wasted { "wasted brace" } else { "brace" }
    <Control thing={:brace(brace)} label="Nibble {kind} {name_of(brace)}">
      <Brace
        bar={brace}
        house={@house}
        pose={game.pose}
        is_wasted={is_wasted}
        is_pointed_at={touch.hand.over == :brace(brace)}
        is_in_way={aim.crossed.has(brace) and aim.refusal == :count_would_rise}
        would_go={aim.crossed.has(brace) and aim.refusal is none}
      />
    </Control>
  }
}

view Gumdrops() {
  for at, joint in @house.joints key at {
    is_anchor = aim.anchor == at
    is_loose = game.marked_loose.has(Size(at))
    state = if is_loose { ", loose" } else { "" }
    <Control thing={:gumdrop(at)} label="Gumdrop {letter(at)}{state}" is_pressed={is_anchor}>
      <Gumdrop
        joint={at}
        spot={game.pose.spots[at]}
        is_stuck={joint.is_stuck}
        is_loose={is_loose}
        ring={ring_for(at)}
      />
    </Control>
  }
}

fn ring_for(joint: Size) -> Ring {
  start = aim.anchor else return if touch.hand.over == :gumdrop(joint) { :chosen } else { :bare }
  if joint == start { return :chosen }
  if aim.refusal == :gumdrop_in_way(joint) { return :blocking }
  if aim.reachable[joint] { :reachable } else { :bare }
}

view Piping() {
  start = game.pose.spots[aim.anchor else return]
  end = if touch.hand.over is :gumdrop(joint) {
    game.pose.spots[joint]
  } else {
    touch.tip else start
  }

  cost = aim.brace.map(brace => @house.cost(brace))

  <Nozzle start={start} end={end} cost={cost} is_refused={aim.refusal is not none}/>
}

// The board follows the pointer itself, so this is for the keyboard and for a screen reader.
view Control(thing: Thing, label: Str, is_pressed: Bool? = none, children: view()) {
  <g
    role="button"
    tabindex="0"
    aria-label={label}
    aria-pressed={is_pressed}
    on.focus={touch.focus(thing)}
    on.blur={touch.blur(thing)}
    on.keydown.enter={if not event.repeat { touch.tap(thing) }}
    on.keydown.space.prevent={if not event.repeat { touch.tap(thing) }}
    on.keydown={if thing is :gumdrop(joint) { touch.tug_by_key(joint, event) }}
    on.click={touch.click(thing, event)}
  >
    children()
  </g>
}
