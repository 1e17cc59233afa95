// The house that's being played, and the moves that change it.
import extra/undo { History }
import ./progress
import ./rules/bracing { Bracing }
import ./rules/frame { Bar }
import ./rules/groups { rigid_groups }
import ./rules/hints { hint_for }
import ./rules/houses { houses }
import ./rules/stars { stars_for }
import ./scene/pose { Pose }
import ./scene/sway
import ./words { News }

// The house's place in the village.
pub var number = progress.open_number()
pub var bracing = as_it_was_left(progress.open_number())
pub var news = News.quiet
pub var history = History<Bracing>.new()

// The house's saved icing, as it is now, and as this tab last read or wrote it.
live saved_braces = progress.braces_on(@bracing.house.name)
var seen_braces = progress.braces_on(houses[progress.open_number()].name)

pub live groups = rigid_groups(@bracing.freedom)
pub live wasted = @bracing.wasted()
pub live is_let_go = sway.support == :let_go
pub live stands = @is_let_go and @bracing.passes()

// The sway has no house until the page has begun.
pub live pose = if sway.pose.homes.is_empty() {
  Pose.at_rest(@bracing.house.joints)
} else {
  sway.pose
}

task begin { sway.introduce(@bracing.freedom) }

task follow_other_tabs {
  restart on @saved_braces

  if @saved_braces == @seen_braces { return }
  load()
  @news = :changed_elsewhere
  sway.hold_anew(@bracing.freedom)
}

fn as_it_was_left(chosen: Size) -> Bracing {
  Bracing.with_braces(houses[chosen], progress.braces_on(houses[chosen].name))
}

pub fn open(chosen: Size) {
  @number = chosen
  load()
  @news = :quiet
  progress.note_opened(@bracing.house.name)
  sway.introduce(@bracing.freedom)
}

pub fn pipe(brace: Bar) {
  @history.change(edit @bracing, it => it.pipe(brace)) catch refusal {
    @news = :refused(brace, refusal)
    return
  }

  show_new_icing()
}

// A house that has been let go stays that way, so a nibble can bring it down, or earn it a star.
pub fn nibble(brace: Bar) {
  at = @bracing.braces.find(brace) else return
  @history.change(edit @bracing, it => it.nibble(at))
  @news = :nibbled(brace)
  save()
  if @is_let_go { let_go() } else { sway.hold_anew(@bracing.freedom) }
}

pub fn step_back() {
  if @history.undo(edit @bracing) { show_new_icing() }
}

pub fn step_forward() {
  if @history.redo(edit @bracing) { show_new_icing() }
}

pub fn start_over() {
  @history.change(edit @bracing, it => it = Bracing(it.house))
  show_new_icing()
}

pub fn ask_for_hint() {
  hold()
  @news = :hint(hint_for(@bracing))
}

pub fn let_go() {
  @news = :let_go
  progress.note_stars(@bracing.house.name, stars_for(@bracing))
  sway.let_go(@bracing.freedom)
}

pub fn hold() {
  if @news is not :hint(_) { @news = :quiet }
  sway.hold()
}

fn show_new_icing() {
  @news = :quiet
  save()
  sway.hold_anew(@bracing.freedom)
}

// Undo starts afresh, or it could bring back another house, or erase another tab's work.
fn load() {
  @bracing = as_it_was_left(@number)
  @seen_braces = @saved_braces
  @history.clear()
}

// If this tab has missed another's save, that one wins, and follow_other_tabs then shows it.
fn save() {
  if progress.replace_braces(@bracing.house.name, @seen_braces, @bracing.braces) {
    @seen_braces = @bracing.braces
  }
}
