// The stars that have been earned in the village, and in the fresh houses.
import ./progress
import ./rules/fresh/names { Name, every_name }
import ./rules/houses { houses }

pub const most_village_stars = 3 * houses.size

pub live village_stars =
  List.filled_by(houses.size, at => progress.attempt_on(:village(at)).best_stars).sum()

// Those where there's icing or a star, by size and then by number.
pub live fresh_houses: List<Name> = every_name.filter(name => {
  attempt = progress.attempt_on(:fresh(name))
  attempt.best_stars > 0 or not attempt.braces.is_empty()
})

pub live fresh_stars = @fresh_houses.sum(name => progress.attempt_on(:fresh(name)).best_stars)
