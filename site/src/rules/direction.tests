test "a name that has nothing right-to-left in it is shown as it is" {
  name = each("Motor", "Santé (2)", "Women’s → Life", "Страхование", "情報", "👩‍💻")
  expect set_apart(name) == name
}

test "whatever marks a name has, its isolate ends at its end and keeps its letters" (
  picks: List<u8>,
) {
  pieces = ["a", "ב", "\u{2066}", "\u{2067}", "\u{2068}", "\u{2069}", "\u{202e}", "\u{2029}"]
  name = "א{picks.map(pick => pieces[pick % 8]).join("")}"
  shown = set_apart(name)
  var depth = 0, closings = 0
  for char in shown.chars {
    if char is '\u{2066}'..='\u{2068}' { depth += 1 } else if char == '\u{2069}' { depth -= 1 }
    if depth <= 0 { closings += 1 }
  }

  expect depth == 0 and closings == 1 and not shown.contains("\u{2029}")
  expect letters_of(shown) == letters_of(name)
}

fn letters_of(text: Str) -> List<Char> {
  text.chars.list().filter(char => char < '\u{2000}' and char != ' ')
}

test "each line of a name has the direction of the name's first letter" {
  expect set_line_apart("IT בית", "2 רכב IT בית") == "\u{2068}\u{200f}IT בית\u{2069}"
  expect set_line_apart("בית IT", "Motor בית IT") == "\u{2068}\u{200e}בית IT\u{2069}"
  expect set_line_apart("Motor", "Motor בית IT") == "Motor"
}
