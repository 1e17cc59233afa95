// The row of houses to choose from.
import ./commands
import ./game
import ./progress
import ./rules/house { House }
import ./rules/houses { houses }
import ./scene/pose { Pose }

pub view Village() {
  <nav aria-label="Houses">
    for number, house in houses key number {
      stars = progress.attempt_on(:village(number)).best_stars
      <button
        class.lit={stars > 0}
        aria-description="{stars} of 3 stars"
        class="plain"
        aria-label={house.name}
        aria-current={game.id == :village(number)}
        data-tip={house.name}
        on.click={commands.open(:village(number))}
      >
        <Miniature house={house}/>
        <StarRow stars={stars}/>
      </button>
    }
  </nav>
}

pub view StarRow(stars: Int) {
  <span>
    for star in 0..3 { <i class="star" class.earned={star < stars}></i> }
  </span>
}

view Miniature(house: House) {
  pose = Pose.at_rest(house.joints)

  <svg viewBox="30 30 740 550" aria-hidden="true">
    for at, panel in house.panels key at {
      <polygon class="{panel.finish.name}" points={pose.outline(panel.corners)}/>
    }
    for at, window in house.windows key at {
      <ellipse
        cx={window.center.x}
        cy={window.center.y}
        rx={window.half_width}
        ry={window.half_height}
      />
    }
  </svg>
}
