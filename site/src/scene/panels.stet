// The walls, roofs and windows, which go wherever the gumdrops take them.
import ../rules/house { Finish, House, Opening }
import ./pose { Pose, Warp, spot_of }
import ./tints { Tints }

// The rules only keep the middle of a line of icing off a window. So each is drawn this much
// smaller all round, which with its round corners leaves room for the rest of the line.
pub const window_margin = 5

pub view Panels(house: House, pose: Pose, tints: Tints) {
  for at, panel in house.panels key at {
    outline = pose.outline(panel.corners)
    middle =
      pose.homes[panel.corners[0]].mix(pose.homes[panel.corners[panel.corners.size / 2]], 0.5)
    tint = tints.of_panel(panel.corners)
    <Texture
      is_iced={tint == :decorated}
      number={at}
      finish={panel.finish}
      warp={pose.warp(panel.corners, middle)}
    />
    <polygon class="panel {panel.finish.name}" points={outline}/>
    <polygon class="glaze" data-tint={tint.name} points={outline}/>
    <polygon fill="url(#texture-{at})" points={outline}/>
  }
}

view Texture(number: Size, finish: Finish, warp: Warp, is_iced: Bool) {
  <pattern
    class.iced={is_iced}
    id="texture-{number}"
    width="36"
    height="40"
    patternUnits="userSpaceOnUse"
    patternTransform="matrix({warp.matrix()})"
  >
    if finish == :wall {
      <circle class="prick" cx="9" cy="10" r="2"/>
      <circle class="prick" cx="27" cy="30" r="2"/>
    } else {
      <path class="scallop" d="M0 0a18 18 0 0 0 36 0M-18 20a18 18 0 0 0 36 0a18 18 0 0 0 36 0"/>
    }
  </pattern>
}

pub view Windows(house: House, pose: Pose, is_lit: Bool = false, in_way: Size? = none) {
  for at, window in house.windows key at {
    warp = warp_of(window, house, pose)
    <g
      class="window"
      class.lit={is_lit}
      class.in-way={in_way == at}
      transform="matrix({warp.matrix()})"
    >
      // One that's in the way is drawn whole, so that the brace is seen to touch it.
      <Glass window={window} margin={if in_way == at { 0 } else { window_margin }}/>
    </g>
  }
}

fn warp_of(window: Opening, house: House, pose: Pose) -> Warp {
  center = spot_of(window.center)
  panel = house.panels.first_where(panel => pose.surrounds(panel.corners, center))
    else panic("a window isn't in any panel")
  pose.warp(panel.corners, center)
}

view Glass(window: Opening, margin: Int) {
  (x, y) = (window.half_width - margin, window.half_height - margin)

  match window.shape {
    :round => {
      <circle class="glass" r={x - 2}/>
      <path class="bars" d="M{2 - x} 0H{x - 2}M0 {2 - y}V{y - 2}"/>
    }
    :square => {
      <rect class="glass" x={2 - x} y={2 - y} width={2 * x - 4} height={2 * y - 4} rx="2"/>
      <path class="bars" d="M{2 - x} 0H{x - 2}M0 {2 - y}V{y - 2}"/>
    }
    // A door goes on down behind the snow, so that no gap opens under it when its wall leans.
    :door => {
      <rect class="door" x={2 - x} y={2 - y} width={2 * x - 4} height={2 * y + 21} rx="4"/>
      <circle class="wreath" cy={-y / 3} r="11"/>
      <circle class="knob" cx={x - 11} cy={y / 4} r="3.5"/>
    }
  }
}
