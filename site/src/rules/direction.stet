// A browser draws the arrows and amounts next to a right-to-left name as if they were part of it.
// So a name that's shown is first set apart. One that's saved, compared, or put in a field or an
// aria-label never is.
//
// For what's on a board, use `Company.shown_name`, `Department.shown_measure` or
// `Period.shown_name`. Call `set_apart` only where there's no board to ask: in a refusal, in a
// question about a file, or on a file's own name.
import unicode

// Unicode's marks for a stretch of text that takes the direction of its first letter, and leaves
// what's around it alone.
const begin_isolate = '\u{2068}'
const end_isolate = '\u{2069}'

// The blocks that Unicode keeps for right-to-left scripts.
fn is_right_to_left(char: Char) -> Bool {
  char is '\u{590}'..='\u{8ff}' | '\u{fb1d}'..='\u{fdff}' | '\u{fe70}'..='\u{fefe}'
    | '\u{10800}'..='\u{10fff}' | '\u{1e800}'..='\u{1efff}'
}

fn is_direction_mark(char: Char) -> Bool {
  char is '\u{200f}' | '\u{202a}'..='\u{202e}' | '\u{2066}'..='\u{2069}'
}

// The name as it's shown. One that can't turn anything around is left as it is.
pub fn set_apart(name: Str) -> Text {
  if not name.chars.any(char => is_right_to_left(char) or is_direction_mark(char)) { return name }

  // A name may have such marks of its own, which mustn't end its isolate or outlast it.
  var shown = "{begin_isolate}", depth = 1
  for char in name.chars {
    match char {
      '\u{2066}'..='\u{2068}' => depth += 1
      '\u{2069}' if depth == 1 => continue
      '\u{2069}' => depth -= 1
      else => {}
    }

    shown.push_char(if ends_paragraph(char) { ' ' } else { char })
  }

  shown + "{end_isolate}".repeat(depth)
}

// One line of a name that takes several. It reads in the name's direction, whichever letter it
// begins with itself.
pub fn set_line_apart(line: Str, name: Str) -> Text {
  first = name.chars.list().first_where(char => unicode.is_letter(char))
  if first is some(letter) and is_right_to_left(letter) { return set_apart("\u{200f}{line}") }
  if set_apart(line) == line { line } else { set_apart("\u{200e}{line}") }
}

// These would end the isolate too.
fn ends_paragraph(char: Char) -> Bool {
  char is '\n' | '\r' | '\u{1c}'..='\u{1e}' | '\u{85}' | '\u{2029}'
}
