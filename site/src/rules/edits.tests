import ./company { Name }
import ./fixtures { Drawn, busy_company, chain_company, random_board, small_company }
import ./order { Order }

fn small_board() -> Board { Board(small_company(), Order.ranked([0, 1])) }

test "a new department goes in a new first column, and removing it leaves no trace" {
  draft = DepartmentDraft {
    position: none,
    name: " Post ",
    cost: "10",
    measure: "letters",
    usage: ["1", "", "", "3"],
  }

  board = with_department(small_board(), draft)
  expect board.company.names() == ["Building", "Technology", "Post", "Home", "Motor"]
  expect board.order.columns == [1, 2, 0]
  expect board.charges.rows[2] == [2_50, 0, 0, 0, 7_50]
  expect without_party(board, 2) == small_board()
}

test "a new team takes its share, and removing it leaves no trace" {
  board = with_team(small_board(), TeamDraft { position: none, name: "Life", usage: ["10", ""] })
  expect board.finals == [246_44, 169_56, 300_00]
  expect without_party(board, 4) == small_board()
}

test "removing the first department keeps the others' usage with the right users" {
  expect without_party(small_board(), 0).finals == [103_11, 12_89]
}

test "a form that's saved untouched changes nothing" (drawn: Drawn) {
  board = Board(drawn.company(), drawn.order()) catch _ { return }
  expect with_department(board, DepartmentDraft(board.company, 2)) == board
  expect with_team(board, TeamDraft(board.company, 1)) == board
}

test "a name can't be blank, or anyone else's" {
  draft = TeamDraft(small_company(), none)
  expect with_team(small_board(), draft) fails Refusal {
    reason: "The name has to have 1 to 40 characters.",
  }

  expect with_team(small_board(), TeamDraft { ..draft, name: "BUILDING" }) fails Refusal {
    reason: "The name BUILDING is used twice.",
  }
}

test "an edit can't strand costs" {
  board = Board(chain_company(), Order.ranked([0, 1, 2]))
  expect with_usage(board, 0, 1, "0") fails Refusal {
    reason: "Security would be left with $50.00 and no users to its right.",
  }

  expect without_party(board, 3) fails Refusal {
    reason: "Technology would be left with $60.00 and no users to its right.",
  }
}

test "a full board takes no more" {
  board = Board(busy_company(8, 12), Order.side_by_side(8))
  department = DepartmentDraft { ..DepartmentDraft(board.company, none), name: "Post" }
  team = TeamDraft { ..TeamDraft(board.company, none), name: "Pets" }
  expect with_department(board, department) fails Refusal {
    reason: "The board holds 8 departments.",
  }

  expect with_team(board, team) fails Refusal { reason: "The board holds 12 teams." }
}

// A model of a board that goes by names, so that no figure can slip to another party.
data Ledger {
  departments: List<Name>,
  teams: List<Name>,
  facts: Map<Name, Facts> = Map(),
  usage: Map<(Name, Name), Amount> = Map(),
}

data Facts { cost: Amount, measure: Name, rank: Int }

fn Ledger.new(board: Board) -> Ledger {
  company = board.company
  var ledger = Ledger { departments: company.departments.map(it => it.name), teams: company.teams }
  for at, department in company.departments {
    Department { name, cost, measure, usage } = department
    ledger.facts[name] = Facts { cost, measure, rank: board.order.columns[at] }
    for party, user in ledger.parties() { ledger.usage[(name, user)] = usage[party] }
  }

  ledger
}

fn Ledger.parties(self) -> List<Name> { @departments + @teams }

// This is none if the board would be too large, or costs would be stranded.
fn Ledger.board(self) -> Board? {
  if @departments.size > 8 or @teams.size > 12 { return none }

  departments = @departments.map(name => Department {
    name,
    cost: @facts[name].cost,
    measure: @facts[name].measure,
    usage: @parties().map(user => @usage.get((name, user)) else 0),
  })

  order = Order.ranked(@departments.map(name => @facts[name].rank))
  Board(Company { departments, teams: @teams }, order) catch _ { return none }
}

// A u8 picks a department, a team or a party, and a none is a new one.
type Step =
  | cost(u8, Amount)
  | usage(u8, u8, Amount?)
  | department_form(u8?, Amount, [Amount?; 20])
  | team_form(u8?, [Amount?; 8])
  | remove(u8)

fn typed(amount: Amount?) -> Text { amount.map(figure) else "" }

// Takes the step in the ledger, and then on the board. `fresh` is a name that's not been used.
fn take_step(edit ledger: Ledger, board: Board, step: Step, fresh: Name) -> Board {
  (count, teams, parties) = (ledger.departments.size, ledger.teams.size, ledger.parties())
  match step {
    :cost(pick, cost) if count > 0 => {
      ledger.facts[parties[pick % count]].cost = cost
      with_cost(board, pick % count, typed(cost))
    }
    :usage(pick, by, units) if count > 0 and pick % count != by % parties.size => {
      ledger.usage[(parties[pick % count], parties[by % parties.size])] = units else 0
      with_usage(board, pick % count, by % parties.size, typed(units))
    }
    :department_form(pick, cost, units) => {
      position: Size? = if pick is some(n) and count > 0 { n % count } else { none }
      var draft = DepartmentDraft(board.company, position)
      (draft.name, draft.cost, draft.measure) = (fresh, typed(cost), "{fresh} units")
      var rank = (ledger.facts.values().map(it => it.rank).min() else 0) - 1
      if position is some(at) {
        rank = ledger.facts[parties[at]].rank
        for name in ledger.departments {
          if name != parties[at] {
            ledger.usage[(name, fresh)] = ledger.usage.get((name, parties[at])) else 0
          }
        }

        ledger.departments[at] = fresh
      } else {
        ledger.departments.push(fresh)
      }

      ledger.facts[fresh] = Facts { cost, measure: "{fresh} units", rank }
      for user, name in parties {
        if position == user { continue }
        draft.usage[user] = typed(units[user])
        ledger.usage[(fresh, name)] = units[user] else 0
      }

      with_department(board, draft)
    }
    :team_form(pick, units) => {
      position: Size? = if pick is some(n) and teams > 0 { n % teams } else { none }
      if position is some(at) { ledger.teams[at] = fresh } else { ledger.teams.push(fresh) }
      for at in 0..count { ledger.usage[(parties[at], fresh)] = units[at] else 0 }

      with_team(board, TeamDraft { position, name: fresh, usage: units[..count].map(typed) })
    }
    :remove(pick) if parties.size > 0 => {
      ledger.departments.retain(name => name != parties[pick % parties.size])
      ledger.teams.retain(name => name != parties[pick % parties.size])
      without_party(board, pick % parties.size)
    }
    else => board
  }
}

test "an edit changes just what was entered, and is refused only if it has to be" (
  seed: u64,
  steps: List<Step>,
) {
  var board = random_board(seed, Size(seed % 9))
  for turn, step in steps {
    var ledger = Ledger(board)
    board = take_step(edit ledger, board, step, "New {turn}") catch _ {
      expect ledger.board() is none
      continue
    }

    expect ledger.board() == board
  }
}
