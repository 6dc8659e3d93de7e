// What the analyst is asked before an example or a file takes the place of the open board.
import widgets/dialog
import ./rules/company { Name }
import ./rules/direction { set_apart }
import ./rules/examples { Example }
import ./rules/spreadsheet { OpenedFile }
import ./rules/year { Year }
import ./state

// `state.replace_board` takes nothing else, and only this file can make one.
pub type Agreed { pub readonly year: Year }

pub fn for_example(example: Example) -> Agreed? {
  claim if result is not none { may_replace_board returned true }

  if await may_replace_board() { Agreed { year: example.year() } } else { none }
}

pub fn for_file(opened: OpenedFile) -> Agreed? {
  claim if result is some(agreed) {
    agreed.year == opened.year and may_replace_board returned true
  }

  // Nobody becomes a selling team from a file unless the file marks it or the analyst agrees.
  claim if result is not none {
    opened.unmarked.is_empty() or agrees_to_teams(opened.unmarked) returned true
  }

  if not opened.unmarked.is_empty() and not await agrees_to_teams(opened.unmarked) { return none }
  if await may_replace_board() { Agreed { year: opened.year } } else { none }
}

// The browser keeps just one board, for all of its tabs.
fn may_replace_board() -> Bool {
  claim if result {
    dialog.confirm returned true or state.is_own_work returned false
  }

  if not state.is_own_work() { return true }

  await dialog.confirm(
    "Replace your board?",
    detail: "Undo can bring it back only in this tab, and only until a reload. "
      + "To keep it, cancel and use Save CSV.",
    accept: "Replace",
    is_destructive: true,
  )
}

fn agrees_to_teams(teams: [Name]) -> Bool {
  claim if result { dialog.confirm returned true }

  names = teams.map(team => set_apart(team))
  (others, last) = (names[..names.size - 1], names[names.size - 1])
  await dialog.confirm(
    if others.is_empty() {
      "Is {last} the only selling team?"
    } else {
      "Are {others.join(", ")} and {last} the selling teams?"
    },
    detail: "The file marks no team, so each column that has no row would become one, and be charged. "
      + "If a department's row is missing, or a column is a total, cancel and correct the file.",
    accept: "Yes",
  )
}
