import unicode
import ./edits { DepartmentDraft, TeamDraft, with_department, with_team }
import ./examples { Example }
import ./fixtures { three_lines }
import ./spreadsheet { read_board }

// Any of Unicode's default-ignorable characters. Each range of them is as likely as another.
data Invisible { range: u8, offset: u16 }

fn Invisible.text(self) -> Text {
  ranges = unicode.property_ranges("Default_Ignorable_Code_Point") else panic("it's a property")
  at = @range % (ranges.size / 2) * 2
  code = ranges[at] + @offset % (ranges[at + 1] - ranges[at] + 1)
  "{Char.of(u32(code)) else panic("it's a character")}"
}

// Puts invisible characters anywhere in the name, and perhaps a space beside them.
fn disguised(name: Str, hidden: [(Invisible, u8)], is_spaced: Bool) -> Text {
  var pieces = List.filled_by(name.size, at => Text(name[at..at + 1]))
  for (invisible, at) in hidden { pieces.insert(at % (pieces.size + 1), invisible.text()) }

  if is_spaced { "{hidden[0].0.text()} {pieces.join("")}" } else { pieces.join("") }
}

// Gives the name to a department or a team, which is new if there's no position.
fn refusal_of(name: Str, is_team: Bool, position: Size?) -> Text {
  year = Example.three.year()
  _ = (if is_team {
    with_team(year, 0, TeamDraft { ..TeamDraft(year.books.roster(), position), name })
  } else {
    with_department(year, 0, DepartmentDraft {
      ..DepartmentDraft(year.books.roster(), position),
      name,
    })
  }) catch refusal {
    return refusal.reason
  }

  "It was accepted."
}

test "in any form, a name is judged as if its invisible characters weren't there" (
  hidden: [(Invisible, u8); 3],
  is_spaced: Bool,
  is_team: Bool,
  is_new: Bool,
) {
  (name, ending) = each(
    ("", "The name has to have 1 to 40 characters."),
    ("Motor", "is used twice."),
    ("BUILDINGS", "is used twice."),
    ("Pets", "It was accepted."),
  )

  typed = disguised(name, hidden[..each(1, 3)], is_spaced)
  expect refusal_of(typed, is_team, if is_new { none } else { 1 }).ends_with(ending)
}

test "anywhere in a file, a name is matched as if its invisible characters weren't there" (
  hidden: [(Invisible, u8); 2],
  is_spaced: Bool,
) {
  name = each("Buildings", "Home")
  other = disguised(name, hidden, is_spaced)
  text = three_lines.join("\n")
  for start in [",", "\n"] {
    opened = read_board(text.replace("{start}{name}", "{start}{other}"))
    expect opened.year.boards[0].charges == Example.three.board().charges
      and opened.unmarked.is_empty()
  }

  blank = disguised("", hidden, is_spaced)
  for (wrong, ending) in [
    (text.replace("Motor", other), "has two columns."),
    (text.replace("\nMotor", "\n{other}"), "is used twice."),
    (text.replace(name, blank), "A name has to have 1 to 40 characters."),
  ] {
    _ = read_board(wrong) catch refusal {
      expect refusal.reason.ends_with(ending)
      continue
    }

    panic("it was read")
  }
}

test "a new name keeps its invisible characters" {
  expect entered_name("Auf\u{200c}lagen", "A name") == "Auf\u{200c}lagen"
}
