// A plain model of one tab's Undo and Redo in one house. It must never call the code that it
// checks.
import ./rules/frame { Bar }

// A house's braces, and those that it lost if Start over left it so.
pub data Snapshot { braces: List<Bar> = [], lost: List<Bar> = [] }

pub data Steps { past: List<Snapshot> = [], future: List<Snapshot> = [] }

// All that's left after a reload, or a change in another tab.
pub fn Steps.afresh(now: Snapshot) -> Steps {
  if now.lost.is_empty() { Steps {} } else { Steps { past: [Snapshot { braces: now.lost }] } }
}

pub fn Steps.change(edit self, edit now: Snapshot, take braces: List<Bar>) {
  @past.push(replace(edit now, Snapshot { braces }))
  @future.clear()
}

pub fn Steps.start_over(edit self, edit now: Snapshot) {
  lost = copy now.braces
  if lost.is_empty() { return }
  @change(edit now, [])
  now.lost = lost
}

pub fn Steps.undo(edit self, edit now: Snapshot) {
  if @past.pop() is some(before) { @future.push(replace(edit now, before)) }
}

pub fn Steps.redo(edit self, edit now: Snapshot) {
  if @future.pop() is some(after) { @past.push(replace(edit now, after)) }
}
