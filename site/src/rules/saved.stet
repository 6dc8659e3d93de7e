// What's kept of a board between visits. The charges are worked out afresh.
import json { Json }
import ./board { Board }
import ./company { Company }
import ./entries { repeated_name }
import ./order { Order }

pub data Saved { company: Company, order: Order }
  where order.columns.size == company.departments.size

pub Saved is Json

pub fn Saved.new(board: Board) -> Saved { Saved { company: board.company, order: board.order } }

pub fn Saved.board(self) -> Board? {
  Board(@company, @order) catch _ { return none }
}

// Saved text may have been changed by hand, so its names and its order are checked again.
pub fn read_saved(text: Str) -> Saved? {
  saved = try json.try_decode<Saved>(text)
  if repeated_name(saved.company.names()) is not none { return none }
  if saved.board() is none { none } else { saved }
}
