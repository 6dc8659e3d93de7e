// Reads what an analyst has entered, and says what's wrong with it.
import ./amounts { Amount, amount_hint, read_amount }
import ./books { Books, all_periods }
import ./company { Name, max_name_length }
import ./direction { set_apart }
import ./names { clash, tidied, visible }
import ./order { Order }
import ./year { Year }

// The reason is a sentence to show.
pub data Refusal { reason: Text }

pub fn entered_amount(text: Str, what: Str) -> Amount {
  read_amount(text) else fail Refusal { reason: "{what} has to be {amount_hint}." }
}

pub fn entered_words(text: Str, what: Str) -> Name {
  Name.of(tidied(text)) else fail wrong_length(what)
}

// A name is kept as it was typed, since some scripts and emoji need their invisible characters.
pub fn entered_name(text: Str, what: Str) -> Name {
  if visible(text).is_empty() { fail wrong_length(what) }
  entered_words(text, what)
}

// Reads a name for this position among the names, which is none if it's new. The others aren't
// compared with each other, so if an earlier version saved repeats, they can be corrected one at a
// time.
pub fn unused_name(text: Str, names: [Text], position: Size?) -> Name {
  name = entered_name(text, "The name")
  for other, taken in names {
    if position != other and clash(taken, name) { fail used_twice(name) }
  }

  name
}

// Reads a name for a period, as `unused_name` does.
pub fn period_name(text: Str, names: [Text], position: Size?) -> Name {
  claim if succeeds {
    entered_name(text, "The name") returns entered and result == entered
  }

  name = unused_name(text, names, position)
  if clash(name, all_periods) { fail Refusal { reason: "The name {all_periods} is taken." } }

  name
}

fn wrong_length(what: Str) -> Refusal {
  Refusal { reason: "{what} has to have 1 to {max_name_length} characters." }
}

pub fn used_twice(name: Str) -> Refusal {
  Refusal { reason: "The name {set_apart(name)} is used twice." }
}

// Figures that would strand a department's costs are refused, just as a move is.
pub fn entered_year(take books: Books, take order: Order) -> Year {
  claim if succeeds { result.books == books and result.order == order }

  Year(books, order) catch stranded { fail Refusal { reason: stranded.reason() } }
}
