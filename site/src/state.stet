// The board that's open, and what follows from it.
import storage
import extra/undo
import ./rules/board { Board }
import ./rules/examples { Example }
import ./rules/reciprocal { reciprocal }
import ./rules/saved { Saved, read_saved }

var history = undo.History<Saved>.new()

fn first_board() -> Saved { Saved(Example.five.board()) }

// Undo would erase another tab's work, so the history goes when that arrives. The slot's own notice
// of a failed save doesn't come back once it's dismissed, so the page draws `is_unsaved` instead.
live slot = storage.slot(
  "board",
  first_board(),
  from_text: read_saved,
  shows_notice: false,
  on.outside_change: @history.clear(),
)

pub live can_undo = @history.can_undo()
pub live can_redo = @history.can_redo()
pub live is_unreadable = @slot.is_unreadable
pub live is_unsaved = @slot.has_failed

pub live current = @slot.value.board() else panic("only a board that works is saved or read")

// What depends on the company alone isn't worked out again after a move.
pub live company = @slot.value.company
pub live mutual = reciprocal(@company)

// An example that hasn't been changed can be had again, so nothing is lost if it's replaced.
pub fn is_own_work() -> Bool { not Example.all.any(example => example.board() == @current) }

// After a failed save this tab doesn't hear of another's work, which `set` would erase. `change`
// goes on failing instead.
fn keep(saved: Saved) { @slot.change(it => it = copy saved) }

// Makes this the open board, as one step to undo. Returns false if it's the open one already.
pub fn adopt(next: Board) -> ignorable Bool {
  saved = Saved(next)
  if saved == @slot.value { return false }

  @history.record(@slot.value)
  keep(saved)
  true
}

// Adopts a board that wasn't made from the open one.
pub fn replace_board(next: Board) -> ignorable Bool { adopt(next) }

pub fn undo_change() {
  var saved = copy @slot.value
  if @history.undo(edit saved) { keep(saved) }
}

pub fn redo_change() {
  var saved = copy @slot.value
  if @history.redo(edit saved) { keep(saved) }
}
