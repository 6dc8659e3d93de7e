// Reads what an analyst has entered, and says what's wrong with it.
import unicode
import ./amounts { Amount, amount_hint, read_amount }
import ./board { Board }
import ./company { Company, Name, max_name_length }
import ./order { Order }

// The reason is a sentence to show.
pub data Refusal { reason: Text }

pub fn entered_amount(text: Str, what: Str) -> Amount {
  read_amount(text) else fail Refusal { reason: "{what} has to be {amount_hint}." }
}

pub fn entered_words(text: Str, what: Str) -> Name {
  Name.of(unicode.trim(text).words().list().join(" "))
    else fail Refusal { reason: "{what} has to have 1 to {max_name_length} characters." }
}

// Returns the first name that's the same as an earlier one, whatever its case.
pub fn repeated_name(names: [Text]) -> Text? {
  var seen = Set<Text>()
  for name in names {
    if not seen.add(unicode.name_key(name)) { return name }
  }

  none
}

// Figures that would strand a department's costs are refused, just as a move is.
pub fn entered_board(take company: Company, take order: Order) -> Board {
  claim if succeeds { result.company == company }

  if repeated_name(company.names()) is some(name) {
    fail Refusal { reason: "The name {name} is used twice." }
  }

  Board(company, order) catch stranded { fail Refusal { reason: stranded.reason() } }
}
