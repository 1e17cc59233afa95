// One house's icing as a tab has it, with the steps that the tab can undo and redo there.
import extra/undo { History }
import ./rules/bracing { Bracing }
import ./rules/frame { Bar }
import ./rules/house { House }
import ./rules/piping { Refusal }

// What's saved of a house's icing.
pub data Icing {
  braces: List<Bar> = [],
  // The braces that Start over took, if that's what left the house bare.
  cleared: List<Bar> = [],
  // Counting the changes shows up even one that another tab has since taken back.
  changes: Int = 0,
}

// What was cleared is part of each step, so a Start over that's redone is as safe as the first.
data Stage { bracing: Bracing, cleared: List<Bar> = [] }

pub type Draft {
  now: Stage,
  history: History<Stage> = History<Stage>.new(),
  // The saved icing, as this tab last read or wrote it.
  pub seen: Icing,
}
  claim @history.max_steps > 0

// The only step that comes with saved icing is a Start over.
pub fn Draft.new(house: House, saved: Icing) -> Draft {
  was_cleared = saved.braces.is_empty()
  bracing = Bracing.with_braces(house, if was_cleared { saved.cleared } else { saved.braces })
  var draft = Draft { now: Stage { bracing }, seen: saved }
  if was_cleared { draft.start_over() }
  draft
}

pub fn Draft.bracing(self) -> read Bracing { @now.bracing }

// What to save in place of the icing that was seen.
pub fn Draft.to_save(self) -> Icing {
  Icing { braces: @now.bracing.braces, cleared: @now.cleared, changes: @seen.changes + 1 }
}

pub fn Draft.pipe(edit self, brace: Bar) fails Refusal {
  // A brace that's refused is no step, and leaves Undo and Redo as they were.
  claim if fails { identical(self, old self) }

  // One Undo brings back just the icing that was there, however many braces a swap took.
  claim if succeeds { @braces_after_undo() == old @now.bracing.braces }

  var bracing = @now.bracing
  bracing.pipe(brace)
  @step_to(Stage { bracing })
}

spec fn Draft.braces_after_undo(self) -> List<Bar> {
  var draft = self
  _ = draft.undo()
  draft.now.bracing.braces
}

pub fn Draft.nibble(edit self, at: Size) {
  var bracing = @now.bracing
  bracing.nibble(at)
  @step_to(Stage { bracing })
}

pub fn Draft.start_over(edit self) {
  if @now.bracing.braces.is_empty() { return }
  @step_to(Stage { bracing: Bracing(@now.bracing.house), cleared: @now.bracing.braces })
}

pub fn Draft.can_undo(self) -> Bool { @history.can_undo() }
pub fn Draft.can_redo(self) -> Bool { @history.can_redo() }
pub fn Draft.undo(edit self) -> Bool { @history.undo(edit @now) }
pub fn Draft.redo(edit self) -> Bool { @history.redo(edit @now) }

fn Draft.step_to(edit self, take next: Stage) { @history.record(replace(edit @now, next)) }
