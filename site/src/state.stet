// The board that's open, and what follows from it.
import storage
import extra/undo
import ./rules/board { Board }
import ./rules/examples { Example }
import ./rules/reciprocal { reciprocal }
import ./rules/saved { Saved, read_saved }

var history = undo.History<Saved>.new()

// Undo would erase another tab's work, so the history goes when that arrives.
live slot = storage.slot(
  "board",
  Saved(Example.five.board()),
  from_text: read_saved,
  on.outside_change: @history.clear(),
)

pub live can_undo = @history.can_undo()
pub live can_redo = @history.can_redo()
pub live is_unreadable = @slot.is_unreadable

pub live current = @slot.value.board() else panic("only a board that works is saved or read")

// What depends on the company alone isn't worked out again after a move.
pub live company = @slot.value.company
pub live mutual = reciprocal(@company)

// Makes this the open board, as one step to undo. Returns false if it's the open one already.
pub fn adopt(next: Board) -> ignorable Bool {
  saved = Saved(next)
  if saved == @slot.value { return false }

  @history.record(@slot.value)
  @slot.set(saved)
  true
}

pub fn undo_change() {
  var saved = copy @slot.value
  if @history.undo(edit saved) { @slot.set(saved) }
}

pub fn redo_change() {
  var saved = copy @slot.value
  if @history.redo(edit saved) { @slot.set(saved) }
}
