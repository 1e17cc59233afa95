// The house that's being played, and the moves that change it.
import ./rules/bracing { Bracing }
import ./rules/frame { Bar }
import ./rules/groups { rigid_groups }
import ./rules/houses { houses }
import ./scene/sway
import ./words { News }

// The house's place in the village.
pub var number: Size = 0
pub var bracing = Bracing(houses[0])
pub var news = News.quiet

pub live groups = rigid_groups(@bracing.freedom)
pub live wasted = @bracing.wasted()

pub live is_let_go = sway.support == :let_go
pub live stands = @is_let_go and @bracing.passes()

task begin { open(0) }

pub fn open(chosen: Size) {
  @number = chosen
  @bracing = Bracing(houses[chosen])
  @news = :quiet
  sway.introduce(@bracing.freedom)
}

pub fn pipe(brace: Bar) {
  @bracing.pipe(brace) catch refusal {
    @news = :refused(brace, refusal)
    return
  }

  @news = :quiet
  sway.hold_anew(@bracing.freedom)
}

pub fn nibble(brace: Bar) {
  at = @bracing.braces.find(brace) else return
  @bracing.nibble(at)
  @news = :nibbled(brace)
  if @is_let_go { let_go() } else { sway.hold_anew(@bracing.freedom) }
}

pub fn let_go() {
  @news = :let_go
  sway.let_go(@bracing.freedom)
}

pub fn hold() {
  @news = :quiet
  sway.hold()
}
