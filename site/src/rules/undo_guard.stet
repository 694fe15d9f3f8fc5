// Keeps the browser's Undo from writing one line's text into another.
//
// Undo replays what was typed in a field, whichever line that field has come to show. A new field
// has nothing to replay. So a line that changes other than by typing, here or in another tab, gets
// new fields, and every line does if any may have moved.
import ./draft { DraftLine }

pub type UndoGuard {
  // What the fields are known to hold.
  shown: List<DraftLine>,
  // How many times the fields at each place have been replaced.
  renewals: Map<Int, Int> = Map(),
}

pub fn UndoGuard.new(lines: [DraftLine]) -> UndoGuard { UndoGuard { shown: lines } }

// The line at `index` keeps its fields for as long as this stays the same.
pub fn UndoGuard.key_of(self, index: Int) -> (Int, Int?) { (index, @renewals.get(index)) }

// Call this with the draft's lines as soon as one has been typed in, before `follow`.
pub fn UndoGuard.accept_typing(edit self, lines: [DraftLine]) { @shown = lines }

// Call this whenever the draft's lines change.
pub fn UndoGuard.follow(edit self, lines: [DraftLine]) {
  is_changed = List.filled_by(@shown.size, index => lines.get(index) != @shown[index])
  may_have_moved = lines.size < @shown.size or is_changed.count(it => it) > 1
  for index in 0..@shown.size {
    if may_have_moved or is_changed[index] { @renewals.get_or_insert(index, 0) += 1 }
  }

  @shown = lines
}
