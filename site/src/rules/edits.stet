// Changes to the departments, the teams and their figures. Each returns a new board or fails with a
// Refusal, so a change is never half made.
import ./amounts { Amount, figure, quantity }
import ./board { Board }
import ./company { Company, Department, max_departments, max_teams }
import ./entries { Refusal, entered_amount, entered_board, entered_words, unused_name }

pub fn with_cost(board: Board, department: Size, text: Str) -> Board {
  var departments = board.company.departments
  departments[department].cost = entered_amount(text, "A cost")
  entered_board(Company { ..board.company, departments }, board.order)
}

pub fn with_usage(board: Board, department: Size, user: Size, text: Str) -> Board {
  var departments = board.company.departments
  departments[department].usage[user] = entered_amount(text, "Usage")
  entered_board(Company { ..board.company, departments }, board.order)
}

// What's in a department's form. `position` is none for a new one, and `usage` is by party.
pub data DepartmentDraft {
  position: Size?,
  name: Text,
  cost: Text,
  measure: Text,
  usage: List<Text>,
}

pub fn DepartmentDraft.new(company: Company, position: Size?) -> DepartmentDraft {
  at = position else return DepartmentDraft {
    position,
    name: "",
    cost: "",
    measure: "hours",
    usage: List.filled(company.party_count(), Text("")),
  }

  Department { name, cost, measure, usage } = company.departments[at]
  DepartmentDraft { position, name, cost: figure(cost), measure, usage: usage.map(usage_text) }
}

// No usage is shown as a blank, which makes the rest easier to read.
pub fn usage_text(usage: Amount) -> Text {
  if usage == 0 { "" } else { quantity(usage) }
}

pub fn with_department(board: Board, draft: DepartmentDraft) -> Board {
  department = Department {
    name: unused_name(draft.name, board.company, draft.position),
    cost: entered_amount(draft.cost, "The cost"),
    measure: entered_words(draft.measure, "The measure"),
    usage: List.filled_by(draft.usage.size, user => {
      entered_amount(draft.usage[user], "Usage by {board.company.name_of(user)}")
    }),
  }

  at = draft.position else return with_new_department(board, department)
  var departments = board.company.departments
  departments[at] = department
  entered_board(Company { ..board.company, departments }, board.order)
}

// A new department gets a new first column, where all of its users are to its right.
fn with_new_department(board: Board, take added: Department) -> Board {
  position = board.company.departments.size
  if position == max_departments {
    fail Refusal { reason: "The board holds {max_departments} departments." }
  }

  var departments = board.company.departments + [added]
  for edit department in departments { department.usage.insert(position, 0) }

  entered_board(Company { ..board.company, departments }, board.order.with_another(:before(0)))
}

// What's in a team's form. `position` counts among the teams, and `usage` is by department.
pub data TeamDraft { position: Size?, name: Text, usage: List<Text> }

pub fn TeamDraft.new(company: Company, position: Size?) -> TeamDraft {
  count = company.departments.size
  at = position else return TeamDraft { position, name: "", usage: List.filled(count, Text("")) }
  usage = company.departments.map(department => usage_text(department.usage[count + at]))
  TeamDraft { position, name: company.teams[at], usage }
}

pub fn with_team(board: Board, draft: TeamDraft) -> Board {
  var departments = board.company.departments, teams = board.company.teams
  party = departments.size + (draft.position else teams.size)
  name = unused_name(draft.name, board.company, party)
  if draft.position is some(at) {
    teams[at] = name
  } else {
    if teams.size == max_teams {
      fail Refusal { reason: "The board holds {max_teams} teams." }
    }

    teams.push(name)
    for edit department in departments { department.usage.push(0) }
  }

  for at, text in draft.usage {
    departments[at].usage[party] = entered_amount(text, "Usage of {board.company.name_of(at)}")
  }

  entered_board(Company { departments, teams }, board.order)
}

pub fn without_party(board: Board, party: Size) -> Board {
  var departments = board.company.departments, teams = board.company.teams, order = board.order
  if board.company.is_team(party) {
    _ = teams.remove(party - departments.size)
  } else {
    _ = departments.remove(party)
    order = order.without(party)
  }

  for edit department in departments { _ = department.usage.remove(party) }

  entered_board(Company { departments, teams }, order)
}
