import ./company { Name }
import ./fixtures { Drawn, busy_company, chain_company, random_year, small_company, two_quarters }

fn small_year() -> Year { Year(Books(small_company()), Order.ranked([0, 1])) }

test "a new department goes in a new first column, and removing it leaves no trace" {
  draft = DepartmentDraft {
    position: none,
    name: " Post ",
    cost: "10",
    measure: "letters",
    usage: ["1", "", "", "3"],
  }

  year = with_department(small_year(), 0, draft)
  expect year.books.roster().names() == ["Building", "Technology", "Post", "Home", "Motor"]
  expect year.order.columns == [1, 2, 0]
  expect year.boards[0].charges.rows[2] == [2_50, 0, 0, 0, 7_50]
  expect without_party(year, 2) == small_year()
}

test "a new team takes its share, and removing it leaves no trace" {
  year = with_team(small_year(), 0, TeamDraft { position: none, name: "Life", usage: ["10", ""] })
  expect year.finals == [246_44, 169_56, 300_00]
  expect without_party(year, 4) == small_year()
}

test "removing the first department keeps the others' usage with the right users" {
  expect without_party(small_year(), 0).finals == [103_11, 12_89]
}

test "a form that's saved untouched changes nothing" (drawn: Drawn) {
  year = Year(Books(drawn.company()), drawn.order()) catch _ { return }
  expect with_department(year, 0, DepartmentDraft(drawn.company(), 2)) == year
  expect with_team(year, 0, TeamDraft(drawn.company(), 1)) == year
}

test "a name can't be blank, or anyone else's" {
  draft = TeamDraft(small_company(), none)
  expect with_team(small_year(), 0, draft) fails Refusal {
    reason: "The name has to have 1 to 40 characters.",
  }

  expect with_team(small_year(), 0, TeamDraft { ..draft, name: "BUILDING" }) fails Refusal {
    reason: "The name BUILDING is used twice.",
  }
}

test "an edit can't strand costs" {
  year = Year(Books(chain_company()), Order.ranked([0, 1, 2]))
  expect with_usage(year, 0, 0, 1, "0") fails Refusal {
    reason: "Security would be left with $50.00 and no users to its right.",
  }

  expect without_party(year, 3) fails Refusal {
    reason: "Technology would be left with $60.00 and no users to its right.",
  }
}

test "a full board takes no more" {
  year = Year(Books(busy_company(8, 12)), Order.side_by_side(8))
  department = DepartmentDraft { ..DepartmentDraft(year.books.roster(), none), name: "Post" }
  team = TeamDraft { ..TeamDraft(year.books.roster(), none), name: "Pets" }
  expect with_department(year, 0, department) fails Refusal {
    reason: "The board holds 8 departments.",
  }

  expect with_team(year, 0, team) fails Refusal { reason: "The board holds 12 teams." }
}

test "a removal is refused for the first period that it strands" {
  expect without_party(two_quarters(), 2) fails Refusal {
    reason: "In Q2, Personnel would be left with $750,000.00 and no users to its right.",
  }
}

test "a period's name can't be blank, another's or All periods, but may be a party's" {
  (name, reason) = each(
    ("", "The name has to have 1 to 40 characters."),
    ("\u{200b}", "The name has to have 1 to 40 characters."),
    ("q\u{ad}2", "The name q\u{ad}2 is used twice."),
    (" all  PERIODS\u{200b}", "The name All periods is taken."),
  )

  expect with_period(two_quarters(), each(none, some(0)), name) fails Refusal(refusal)
    and refusal.reason == reason
  expect with_period(two_quarters(), 0, "Motor").books.names() == ["Motor", "Q2"]
  expect with_period(two_quarters(), 1, "q2").books.names() == ["Q1", "q2"]
}

test "a board has from one to twelve periods" {
  var year = small_year()
  expect without_period(year, 0) fails Refusal { reason: "The only period can't be removed." }
  for number in 2..=12 { year = with_period(year, none, "Period {number}") }

  expect with_period(year, none, "Extra") fails Refusal { reason: "The board holds 12 periods." }
}

test "whatever is entered for one period, the others' charges stay as they were" (
  seed: u64,
  step: Step,
) {
  if step is :remove(_) { return }
  year = random_year(seed, Size(seed % 9), 3)
  period = Size(each(0..3))
  var model = YearModel(year)
  changed = take_step(edit model, year, period, step, "New") catch _ { return }
  for at in 0..3 {
    if at != period {
      expect amounts_charged(changed, at) == amounts_charged(year, at)
    }
  }
}

// A new department or team adds only zeros, which are left out.
fn amounts_charged(year: Year, period: Size) -> List<Int> {
  year.boards[period].charges.rows.flat_map(row => row.filter(amount => amount > 0))
}

// A model of a year that goes by names, so that no figure can slip to another party. A figure's key
// begins with its period's position, and one that's missing is 0.
data YearModel {
  periods: List<Name>,
  departments: List<Name>,
  teams: List<Name>,
  facts: Map<Name, Facts> = Map(),
  costs: Map<(Size, Name), Amount> = Map(),
  usage: Map<(Size, Name, Name), Amount> = Map(),
}

data Facts { measure: Name, rank: Int }

fn YearModel.new(year: Year) -> YearModel {
  roster = year.books.roster()
  departments = roster.departments.map(it => it.name)
  var model = YearModel { periods: year.books.names(), departments, teams: roster.teams }
  for period, board in year.boards {
    for at, department in board.company.departments {
      Department { name, cost, measure, usage } = department
      model.facts[name] = Facts { measure, rank: year.order.columns[at] }
      model.costs[(period, name)] = cost
      for party, user in model.parties() { model.usage[(period, name, user)] = usage[party] }
    }
  }

  model
}

fn YearModel.parties(self) -> List<Name> { @departments + @teams }

// Gives a party a name that's not been used, and with it the figures of every period.
fn YearModel.rename(edit self, was: Name, now: Name) {
  for period in 0..@periods.size {
    @costs[(period, now)] = @costs.get((period, was)) else 0
    for other in @parties() {
      @usage[(period, now, other)] = @usage.get((period, was, other)) else 0
      @usage[(period, other, now)] = @usage.get((period, other, was)) else 0
    }
  }

  @departments = @departments.map(name => if name == was { now } else { name })
  @teams = @teams.map(name => if name == was { now } else { name })
}

// This is none if the board would be too large, or costs would be stranded.
fn YearModel.year(self) -> Year? {
  if @departments.size > 8 or @teams.size > 12 { return none }

  periods = List.filled_by(@periods.size, period => {
    departments = @departments.map(name => Department {
      name,
      cost: @costs.get((period, name)) else 0,
      measure: @facts[name].measure,
      usage: @parties().map(user => @usage.get((period, name, user)) else 0),
    })

    Period { name: @periods[period], company: Company { departments, teams: @teams } }
  })

  order = Order.ranked(@departments.map(name => @facts[name].rank))
  Year(Books { periods }, order) catch _ { return none }
}

// A u8 picks a department, a team or a party, and a none is a new one.
type Step =
  | cost(u8, Amount)
  | usage(u8, u8, Amount?)
  | department_form(u8?, Amount, [Amount?; 20])
  | team_form(u8?, [Amount?; 8])
  | remove(u8)

fn typed(amount: Amount?) -> Text { amount.map(figure) else "" }

// Takes the step in the model, and then on the year. `fresh` is a name that's not been used.
fn take_step(edit model: YearModel, year: Year, period: Size, step: Step, fresh: Name) -> Year {
  (count, teams, parties) = (model.departments.size, model.teams.size, model.parties())
  match step {
    :cost(pick, cost) if count > 0 => {
      model.costs[(period, parties[pick % count])] = cost
      with_cost(year, period, pick % count, typed(cost))
    }
    :usage(pick, by, units) if count > 0 and pick % count != by % parties.size => {
      model.usage[(period, parties[pick % count], parties[by % parties.size])] = units else 0
      with_usage(year, period, pick % count, by % parties.size, typed(units))
    }
    :department_form(pick, cost, units) => {
      position: Size? = if pick is some(n) and count > 0 { n % count } else { none }
      var draft = DepartmentDraft(year.boards[period].company, position)
      (draft.name, draft.cost, draft.measure) = (fresh, typed(cost), "{fresh} units")
      var rank = (model.facts.values().map(it => it.rank).min() else 0) - 1
      if position is some(at) {
        rank = model.facts[parties[at]].rank
        model.rename(parties[at], fresh)
      } else {
        model.departments.push(fresh)
      }

      model.facts[fresh] = Facts { measure: "{fresh} units", rank }
      model.costs[(period, fresh)] = cost
      for user, name in parties {
        if position == user { continue }
        draft.usage[user] = typed(units[user])
        model.usage[(period, fresh, name)] = units[user] else 0
      }

      with_department(year, period, draft)
    }
    :team_form(pick, units) => {
      position: Size? = if pick is some(n) and teams > 0 { n % teams } else { none }
      if position is some(at) {
        model.rename(parties[count + at], fresh)
      } else {
        model.teams.push(fresh)
      }

      for at in 0..count { model.usage[(period, parties[at], fresh)] = units[at] else 0 }

      with_team(year, period, TeamDraft { position, name: fresh, usage: units[..count].map(typed) })
    }
    :remove(pick) if parties.size > 0 => {
      model.departments.retain(name => name != parties[pick % parties.size])
      model.teams.retain(name => name != parties[pick % parties.size])
      without_party(year, pick % parties.size)
    }
    else => year
  }
}

test "an edit changes just what was entered, and is refused only if it has to be" (
  seed: u64,
  steps: List<(u8, Step)>,
) {
  var year = random_year(seed, Size(seed % 9), Size(seed % 4) + 1)
  for turn, (pick, step) in steps {
    var model = YearModel(year)
    year = take_step(edit model, year, pick % year.boards.size, step, "New {turn}") catch _ {
      expect model.year() is none
      continue
    }

    expect model.year() == year
  }
}
