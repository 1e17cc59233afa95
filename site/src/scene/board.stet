// The picture of the house, on which the game is played.
import ../game
import ../rules/geometry { board_height, board_width }
import ./backdrop { Sky, Snow }
import ./panels { Panels, Windows }
import ./pose { Pose }
import ./sweets { Gumdrop, Stick }

pub view Board() {
  house = game.bracing.house
  pose = Pose.at_rest(house.joints)

  <svg id="board" viewBox="0 0 {board_width} {board_height}" role="group" aria-label={house.name}>
    <Sky/>
    <Panels house={house} pose={pose}/>
    <Windows house={house} pose={pose}/>
    <Snow/>
    for at, stick in house.sticks key at { <Stick bar={stick} pose={pose}/> }
    for at, joint in house.joints key at {
      <Gumdrop joint={at} spot={pose.spots[at]} is_stuck={joint.is_stuck}/>
    }
  </svg>
}
