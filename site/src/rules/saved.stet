// What's kept of a board between visits. The charges are worked out afresh.
import json { Json }
import ./books { Books, all_periods }
import ./company { Company }
import ./names { any_collide, first_clash }
import ./order { Order }
import ./year { Year }

pub data Saved { books: Books, order: Order } where order.columns.size == books.department_count()

pub Saved is Json {
  is_saved = true
  version = 2
  fn upgrade(take old: SavedV1) -> Saved { Saved { books: Books(old.company), order: old.order } }
}

// This is what was saved before there were periods.
data SavedV1 { company: Company, order: Order } where order.columns.size == company.departments.size

pub SavedV1 is Json

pub fn Saved.new(year: Year) -> Saved { Saved { books: year.books, order: year.order } }

pub fn Saved.year(self) -> Year? {
  Year(@books, @order) catch _ { return none }
}

// Saved text may have been changed by hand, so its names and its order are checked again.
pub fn read_saved(text: Str) -> Saved? {
  saved = try json.try_decode<Saved>(text)
  if any_collide(saved.books.roster().names()) { return none }
  if first_clash(saved.books.names() + [all_periods]) is not none { return none }
  if saved.year() is none { none } else { saved }
}
