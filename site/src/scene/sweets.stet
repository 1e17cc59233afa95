// The sticks, the icing and the gumdrops.
import ../rules/frame { Bar }
import ../rules/house { House, letter, name_of }
import ./pose { Pose, Spot, coordinates }
import ./tags { tag_spot }
import ./tints { Tint }

pub view Stick(bar: Bar, pose: Pose, tint: Tint) {
  line = pose.line(bar)

  <g class="stick" data-tint={tint.name} data-bar={name_of(bar)}>
    <polyline class="crust" points={line}/>
    <polyline class="crumb" points={line}/>
    <polyline class="holes" points={line}/>
  </g>
}

pub view Brace(
  bar: Bar,
  house: House,
  pose: Pose,
  is_wasted: Bool,
  is_pointed_at: Bool,
  is_in_way: Bool,
  would_go: Bool,
) {
  line = pose.line(bar)

  <g
    class="brace"
    class.wasted={is_wasted}
    class.pointed-at={is_pointed_at}
    class.in-way={is_in_way}
    class.would-go={would_go}
    data-bar={name_of(bar)}
  >
    <polyline class="shade" points={line}/>
    <polyline class="ribbon" points={line}/>
    <polyline class="beads" points={line}/>
    <Focus outline={loop_round(pose.spots[bar.from], pose.spots[bar.to])}/>
    if is_wasted {
      <g class="tag" transform="translate({coordinates(tag_spot(bar, house, pose))})">
        <rect x="-31" y="-12" width="62" height="24" rx="12"/>
        <text y="5">"eat me"</text>
      </g>
    }
  </g>
}

// This clears the red glow of a wasted brace.
const focus_reach = 16.0

// A line down each side of a brace, with round ends.
fn loop_round(start: Spot, end: Spot) -> Text {
  aside = (end - start).normalize_or_zero().perpendicular() * focus_reach
  turn = "A{focus_reach} {focus_reach} 0 0 0 "
  "M{coordinates(start + aside)}L{coordinates(end + aside)}{turn}{coordinates(end - aside)}"
    + "L{coordinates(start - aside)}{turn}{coordinates(start + aside)}"
}

view Focus(outline: Str) {
  <g class="focus">
    <path class="edge" d={outline}/>
    <path d={outline}/>
  </g>
}

pub type Ring = bare | chosen | reachable | blocking

// The gumdrop's own shape, a little larger.
const focus_outline = "M-23 11c0-46 46-46 46 0q0 11-23 11t-23-11z"

pub view Gumdrop(joint: Size, spot: Spot, is_stuck: Bool, is_loose: Bool, ring: Ring) {
  <g class="gumdrop flavor-{joint % 5}" transform="translate({coordinates(spot)})">
    <circle class="ring {ring.name}" r="26"/>
    <path class="jelly" d="M-17 10c0-36 34-36 34 0q0 6-17 6t-17-6z"/>
    <path class="sugar" d="M-12 5q0-16 10-18M12 10l1-6"/>
    if is_stuck {
      <path class="drift" d="M-30 22q4-13 15-10q7-3 15 1q8-4 15-1q11-3 15 10z"/>
    }
    <Focus outline={focus_outline}/>
    if is_loose { <LooseMark/> }
    <text y="6" aria-hidden="true">{letter(joint)}</text>
  </g>
}

// A two-way arrow, on a plate that hangs under a gumdrop.
pub view LooseMark() {
  <g class="loose">
    <rect x="-20" y="13" width="40" height="19" rx="4"/>
    <path d="M-17 22.5l10-7v5h14v-5l10 7l-10 7v-5h-14v5z"/>
  </g>
}
