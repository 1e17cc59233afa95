// One house's icing as a tab has it, with the steps that the tab can undo and redo there.
import extra/undo { History }
import ./rules/bracing { Bracing }
import ./rules/frame { Bar }
import ./rules/house { House }
import ./rules/piping { Refusal }
import ./saves/attempt { Attempt, bars_of, ends_of }

// What was cleared is part of each step, so a Start over that's redone is as safe as the first.
data Stage { bracing: Bracing, cleared: List<Bar> = [] }

pub type Draft {
  now: Stage,
  history: History<Stage> = History<Stage>.new(),
  // The save, as this tab last read or wrote its icing.
  seen: Attempt,
}
  claim @history.max_steps > 0

// The only step that comes with saved icing is a Start over.
pub fn Draft.new(house: House, saved: Attempt) -> Draft {
  was_cleared = saved.braces.is_empty()
  braces = bars_of(if was_cleared { saved.cleared } else { saved.braces })
  bracing = Bracing.with_braces(house, braces)
  var draft = Draft { now: Stage { bracing }, seen: saved }
  if was_cleared { draft.start_over() }
  draft
}

pub fn Draft.bracing(self) -> read Bracing { @now.bracing }

// Whether no other tab has changed the icing since. One that has only earned stars doesn't count.
pub fn Draft.is_up_to_date(self, saved: Attempt) -> Bool {
  (saved.braces, saved.cleared, saved.changes) == (@seen.braces, @seen.cleared, @seen.changes)
}

// If this tab has missed another's change, that one wins, and the save is left as it is.
pub fn Draft.save_to(edit self, edit saved: Attempt) {
  if not @is_up_to_date(saved) { return }
  saved.braces = ends_of(@now.bracing.braces)
  saved.cleared = ends_of(@now.cleared)
  saved.changes += 1
  @seen = saved
}

pub fn Draft.pipe(edit self, brace: Bar) fails Refusal {
  // A brace that's refused is no step, and leaves Undo and Redo as they were.
  claim if fails { identical(self, old self) }

  // One Undo brings back just the icing that was there, however many braces a swap took.
  claim if succeeds { @braces_after_undo() == old @now.bracing.braces }

  var bracing = @now.bracing
  bracing.pipe(brace)
  @step_to(Stage { bracing })
}

spec fn Draft.braces_after_undo(self) -> List<Bar> {
  var draft = self
  _ = draft.undo()
  draft.now.bracing.braces
}

pub fn Draft.nibble(edit self, at: Size) {
  var bracing = @now.bracing
  bracing.nibble(at)
  @step_to(Stage { bracing })
}

pub fn Draft.start_over(edit self) {
  if @now.bracing.braces.is_empty() { return }
  @step_to(Stage { bracing: Bracing(@now.bracing.house), cleared: @now.bracing.braces })
}

pub fn Draft.can_undo(self) -> Bool { @history.can_undo() }
pub fn Draft.can_redo(self) -> Bool { @history.can_redo() }
pub fn Draft.undo(edit self) -> Bool { @history.undo(edit @now) }
pub fn Draft.redo(edit self) -> Bool { @history.redo(edit @now) }

fn Draft.step_to(edit self, take next: Stage) { @history.record(replace(edit @now, next)) }
