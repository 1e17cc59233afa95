// The house that's being played, and the moves that change it.
import ./draft { Draft }
import ./links
import ./progress
import ./rules/catalog { HouseId }
import ./rules/frame { Bar }
import ./rules/groups { rigid_groups }
import ./rules/hints { hint_for }
import ./rules/stars { stars_for }
import ./scene/pose { Pose }
import ./scene/sway
import ./words { News }

pub var id = first_to_open()

live saved = progress.attempt_on(@id)

pub var draft = Draft(@id.house(), @saved)
pub var news = if links.followed() == :broken { News.broken_link } else { News.quiet }

// The other houses that this tab has had open.
var set_aside = Map<HouseId, Draft>()

pub live bracing = @draft.bracing()
pub live groups = rigid_groups(@bracing.freedom)
pub live wasted = @bracing.wasted()
pub live is_let_go = sway.support == :let_go
pub live stands = @is_let_go and @bracing.passes()
pub live marked_loose: List<Size> = if @is_let_go { @bracing.loose_joints() } else { [] }

// The sway has no house until the page has begun.
pub live pose = if sway.pose.homes.is_empty() {
  Pose.at_rest(@bracing.house.joints)
} else {
  sway.pose
}

task begin {
  if links.followed() is :to(_) { progress.note_opened(@id) }
  sway.introduce(@bracing.freedom)
}

task follow_other_tabs {
  restart on @saved

  if @draft.is_up_to_date(@saved) { return }
  @draft = Draft(@bracing.house, @saved)
  @news = :changed_elsewhere
  sway.hold_anew(@bracing.freedom)
}

fn first_to_open() -> HouseId {
  if links.followed() is :to(name) { :fresh(name) } else { progress.last_opened() }
}

pub fn open(chosen: HouseId) {
  @set_aside[@id] = @draft
  @id = chosen

  // Steps from before another tab's change could erase its work.
  @draft = match @set_aside.swap_remove(chosen) {
    some(kept) if kept.is_up_to_date(@saved) => kept
    else => Draft(chosen.house(), @saved)
  }

  @news = :quiet
  progress.note_opened(@id)
  links.forget()
  sway.introduce(@bracing.freedom)
}

pub fn pipe(brace: Bar) {
  crossed = @bracing.crossed_by(brace)
  @draft.pipe(brace) catch refusal {
    @news = :refused(brace, refusal)
    return
  }

  show_new_icing()
  if not crossed.is_empty() { @news = :swapped(crossed, brace) }
}

// A house that has been let go stays that way, so a nibble can bring it down, or earn it a star.
pub fn nibble(brace: Bar) {
  at = @bracing.braces.find(brace) else return
  @draft.nibble(at)
  @news = :nibbled(brace)
  save()
  if @is_let_go { let_go() } else { sway.hold_anew(@bracing.freedom) }
}

pub fn step_back() {
  if @draft.undo() { show_new_icing() }
}

pub fn step_forward() {
  if @draft.redo() { show_new_icing() }
}

pub fn start_over() {
  @draft.start_over()
  show_new_icing()
}

pub fn ask_for_hint() {
  hold()
  @news = :hint(hint_for(@bracing))
}

pub fn let_go() {
  @news = :let_go
  stars = stars_for(@bracing)
  progress.change(@id, attempt => attempt.best_stars = max(attempt.best_stars, stars))
  sway.let_go(@bracing.freedom)
}

pub fn hold() {
  if @news is not :hint(_) { @news = :quiet }
  sway.hold()
}

fn show_new_icing() {
  @news = :quiet
  save()
  sway.hold_anew(@bracing.freedom)
}

// If another tab's change wins, follow_other_tabs then shows it.
fn save() {
  progress.change(@id, attempt => @draft.save_to(edit attempt))
}
