// The board that's open, and what follows from it.
import storage
import ./rules/board { Board }
import ./rules/examples { Example }
import ./rules/reciprocal { reciprocal }
import ./rules/saved { Saved, read_saved }

live slot = storage.slot("board", Saved(Example.five.board()), from_text: read_saved)

pub live current = @slot.value.board() else panic("only a board that works is saved or read")

// What depends on the company alone isn't worked out again after a move.
pub live company = @slot.value.company
pub live mutual = reciprocal(@company)

pub fn adopt(next: Board) { @slot.set(Saved(next)) }
