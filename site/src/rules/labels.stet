// The names beside the drawing's bars. Each is given whole, on as many lines as it needs.
import unicode
import ./names { visible }

pub data Label { lines: List<Text> }

// What can be seen of it.
fn Label.reading(self) -> Text { unicode.words(visible(@lines.join(" "))).join(" ") }

// Names can look the same, as when only a space differs and a line ends there. The later ones are
// then numbered.
pub fn labels_of(names: [Text], fits: fn(Str) -> Bool) -> List<Label> {
  // No two bars read alike.
  claim result.size == names.size
  claim every later in 0..result.size {
    every earlier in 0..later { result[earlier].reading() != result[later].reading() }
  }

  var labels = List<Label>()
  for name in names {
    var label = wrapped(name, fits), number = 1
    while labels.any(other => other.reading() == label.reading()) {
      number += 1
      label = wrapped("{name} ({number})", fits)
    }

    labels.push(label)
  }

  labels
}

// Lines end at spaces, unless a word is too wide for a line of its own.
fn wrapped(name: Str, fits: fn(Str) -> Bool) -> Label {
  var lines = List<Text>()
  for word in name.words() {
    if not extend_last(edit lines, " {word}", fits) {
      for at, letter in unicode.graphemes(word) {
        if at == 0 or not extend_last(edit lines, letter, fits) { lines.push(letter) }
      }
    }
  }

  Label { lines }
}

// Returns false if there's no room.
fn extend_last(edit lines: List<Text>, more: Str, fits: fn(Str) -> Bool) -> Bool {
  if lines.is_empty() or not fits(lines[lines.size - 1] + more) { return false }
  lines[lines.size - 1].add(more)
  true
}
