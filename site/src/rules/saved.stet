// What's kept of a board between visits. The charges are worked out afresh.
import json { Json }
import unicode
import ./board { Board }
import ./company { Company }
import ./order { Order }

pub data Saved { company: Company, order: Order }
  where order.columns.size == company.departments.size

pub Saved is Json

pub fn Saved.new(board: Board) -> Saved { Saved { company: board.company, order: board.order } }

pub fn Saved.board(self) -> Board? {
  Board(@company, @order) catch _ { return none }
}

// Saved text may have been changed by hand, so its names and its order are checked again.
pub fn read_saved(text: Str) -> Saved? {
  saved = try json.try_decode<Saved>(text)

  // Earlier versions saved names that differ only by invisible characters, so those still open.
  keys = saved.company.names().map(name => unicode.name_key(name))
  if Set.of(keys).size < keys.size { return none }
  if saved.board() is none { none } else { saved }
}
