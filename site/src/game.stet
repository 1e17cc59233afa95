// The house that's being played, and the moves that change it.
import ./rules/bracing { Bracing }
import ./rules/frame { Bar }
import ./rules/groups { rigid_groups }
import ./rules/houses { houses }
import ./words { News }

// The house's place in the village.
pub var number: Size = 0
pub var bracing = Bracing(houses[0])
pub var news = News.quiet

pub live groups = rigid_groups(@bracing.freedom)
pub live wasted = @bracing.wasted()

pub fn open(chosen: Size) {
  @number = chosen
  @bracing = Bracing(houses[chosen])
  @news = :quiet
}

pub fn pipe(brace: Bar) {
  @bracing.pipe(brace) catch refusal {
    @news = :refused(brace, refusal)
    return
  }

  @news = :quiet
}

pub fn nibble(brace: Bar) {
  at = @bracing.braces.find(brace) else return
  @bracing.nibble(at)
  @news = :nibbled(brace)
}
