// The board that's open, and what follows from it.
import storage
import extra/undo
import ./consent { Agreed }
import ./notices { show_error }
import ./rules/examples { Example }
import ./rules/mutual { Mutual }
import ./rules/saved { Saved, read_saved }
import ./rules/year { Year }

var history = undo.History<Saved>.new()

fn first_board() -> Saved { Saved(Example.five.year()) }

// Earlier versions of the page kept the board here. It stands in until a change is saved.
live earlier = storage.slot("board", first_board(), from_text: read_saved)

// Undo would erase another tab's work, so the history goes when that arrives. The slot's own notice
// of a failed save doesn't come back once it's dismissed, so the page draws `is_unsaved` instead.
live slot = storage.slot(
  "board",
  @earlier.value,
  from_text: read_saved,
  area: :unsent,  // In any other area, a killed browser can lose a minute of saves.
  shows_notice: false,
  on.outside_change: @history.clear(),
)

pub live can_undo = @history.can_undo()
pub live can_redo = @history.can_redo()
pub live is_unreadable = @slot.is_unreadable or (@slot.found is none and @earlier.is_unreadable)
pub live is_unsaved = @slot.has_failed

pub live current = @slot.value.year() else panic("only a board that works is saved or read")

// What depends on the books alone isn't worked out again after a move.
pub live books = @slot.value.books
pub live roster = @books.roster()
pub live mutual = Mutual(@books)

// An example that hasn't been changed can be had again, so nothing is lost if it's replaced.
pub fn is_own_work() -> Bool { not Example.all.any(example => example.year() == @current) }

// Saves over the board that's showing, and returns false if another tab has saved one that this tab
// hadn't heard of. After a failed save it doesn't hear at all, and then `change` goes on failing.
fn keep(saved: Saved) -> ignorable Bool {
  shown = copy @slot.value
  was_newest = @slot.change(newest => {
    if newest != shown { return false }
    newest = copy saved
    true
  })

  if not was_newest {
    show_error("Not changed. The board was changed in another tab.")
  }

  was_newest
}

// Makes this the open board, as one step to undo. Returns false if another tab's took its place.
pub fn adopt(next: Year) -> ignorable Bool {
  saved = Saved(next)
  if saved == @slot.value { return true }

  @history.record(@slot.value)
  keep(saved)
}

// Adopts a board that wasn't made from the open one.
pub fn replace_board(agreed: Agreed) -> Bool { adopt(agreed.year) }

pub fn undo_change() {
  var saved = copy @slot.value
  if @history.undo(edit saved) { keep(saved) }
}

pub fn redo_change() {
  var saved = copy @slot.value
  if @history.redo(edit saved) { keep(saved) }
}
