// Says what's wrong with a building. Its limits are written out here, and not taken from the code
// that sketched it.
import ../../scene/pose { Pose, spot_of }
import ../geometry { Point }
import ../house { House, Opening, Shape }
import ../referee { Line, Referee, do_touch, line_of }
import ./names { Kind }

pub type Fault =
  | wrong_size
  | gumdrops_too_close
  | too_near_the_edge
  | gumdrops_in_line
  | sticks_cross
  | stick_grazes_a_gumdrop
  | panels_overlap
  | part_missing
  | window_astray
  | icing_grazes_a_window

pub fn fault_in(kind: Kind, house: House) -> Fault? {
  pose = Pose.at_rest(house.joints)
  if not has_its_gumdrops(kind, house) { return :wrong_size }
  for at, home in pose.homes {
    if pose.homes[..at].any(other => (other - home).length() < 90.0) { return :gumdrops_too_close }
    if not (90.0 <= home.x <= 710.0 and 90.0 <= home.y) { return :too_near_the_edge }
    if house.panels.any(
      panel => not panel.corners.has(at) and pose.surrounds(panel.corners, home)
    ) {
      return :panels_overlap
    }
  }

  if not has_its_motions(kind, house) { return :wrong_size }
  if has_three_in_line(house) { return :gumdrops_in_line }
  for stick in house.sticks {
    if house.sticks.any(other => do_touch(house, stick, other)) { return :sticks_cross }
    for at, joint in house.joints {
      if not stick.ends_at(at) and line_of(house, stick).distance_to(joint.at) < 40.0 {
        return :stick_grazes_a_gumdrop
      }
    }
  }

  if not has_every_part(house) { return :part_missing }
  if not house.windows.all(window => is_well_placed(window, house, pose)) { return :window_astray }
  for brace in (Referee { house: House { ..copy house, bag: 1000 } }).legal_braces() {
    if house.windows.any(window => grazes(line_of(house, brace), window)) {
      return :icing_grazes_a_window
    }
  }

  none
}

fn has_its_gumdrops(kind: Kind, house: House) -> Bool {
  match kind {
    :cottage => house.joints.size is 8..=11
    :manor => house.joints.size is 12..=15
    :palace => house.joints.size is 16..=20
  }
}

fn has_its_motions(kind: Kind, house: House) -> Bool {
  motions = Referee { house: copy house }.free_motions()
  match kind {
    :cottage => motions is 3 | 4
    :manor => motions is 5 | 6
    :palace => motions is 7 | 8
  }
}

// Two bars in a straight line keep their far ends apart for a first instant, even while they can
// fold. No brace can join those ends, but the wobble would hold them as if one did.
fn has_three_in_line(house: House) -> Bool {
  for at, one in house.joints {
    for two in house.joints[..at] {
      for three in house.joints[at + 1..] {
        (start, middle, end) = (spot_of(one.at), spot_of(two.at), spot_of(three.at))
        is_in_snow = one.is_stuck and two.is_stuck and three.is_stuck
        if not is_in_snow and (middle - start).cross(end - start) == 0.0 { return true }
      }
    }
  }

  false
}

fn has_every_part(house: House) -> Bool {
  doors = house.windows.filter(window => window.shape == :door)
  house.panels.any(panel => panel.finish == :wall)
    and house.panels.any(panel => panel.finish == :roof)
    and doors.size == 1
    and doors[0].center.y + doors[0].half_height == 560
    and house.windows.size >= 3
}

// It's in just one panel, and a stick, which is drawn 17 mm wide, leaves a gap beside it.
fn is_well_placed(window: Opening, house: House, pose: Pose) -> Bool {
  wider = Opening {
    ..window,
    half_width: window.half_width + 12,
    half_height: window.half_height + 12,
  }

  house.panels.count(panel => pose.surrounds(panel.corners, spot_of(window.center))) == 1
    and not house.sticks.any(stick => line_of(house, stick).covers(wider))
    and house.windows.count(other => do_overlap(window, other)) == 1
}

// Icing is drawn 13 mm wide, and the 4 mm frame of a window is centered 7 mm inside its edge.
fn grazes(line: Line, window: Opening) -> Bool {
  (center, across, down) = (window.center, window.half_width - 7, window.half_height - 7)
  if window.shape == :round { return line.distance_to(center) < F64(across) + 8.6 }
  [center.x - across, center.x + across].any(
    x => [center.y - down, center.y + down].any(y => line.distance_to(Point { x, y }) < 8.6)
  )
}

fn do_overlap(one: Opening, other: Opening) -> Bool {
  (one.center.x - other.center.x).abs() <= one.half_width + other.half_width
    and (one.center.y - other.center.y).abs() <= one.half_height + other.half_height
}
