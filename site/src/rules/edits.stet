// Changes to the periods, the departments, the teams and their figures. Figures are entered for one
// period. Each change returns a new year or fails with a Refusal, so it's never half made.
import ./amounts { Amount, figure, quantity }
import ./books { Books, Period, max_periods }
import ./company { Company, Department, max_departments, max_teams }
import ./entries { Refusal, entered_amount, entered_words, entered_year, period_name, unused_name }
import ./order { Order }
import ./year { Year }

// Each period but this one has the figures and the charges that it had.
spec fn leaves_the_others(was: Year, period: Int, now: Year) -> Bool {
  now.boards.size == was.boards.size
    and every at, board in was.boards { at == period or now.boards[at] == board }
}

pub fn with_cost(year: Year, period: Size, department: Size, text: Str) -> Year {
  claim if succeeds { leaves_the_others(year, period, result) }

  var periods = year.books.periods
  periods[period].company.departments[department].cost = entered_amount(text, "A cost")
  entered_year(Books { periods }, year.order)
}

pub fn with_usage(year: Year, period: Size, department: Size, user: Size, text: Str) -> Year {
  claim if succeeds { leaves_the_others(year, period, result) }

  var periods = year.books.periods
  periods[period].company.departments[department].usage[user] = entered_amount(text, "Usage")
  entered_year(Books { periods }, year.order)
}

// Makes a change in each period, which is given by its position and its company.
fn with_each(year: Year, take order: Order, change: fn(Size, Company) -> Company) -> Year {
  periods = List.filled_by(year.books.periods.size, at => {
    Period { ..year.books.periods[at], company: change(at, year.books.periods[at].company) }
  })

  entered_year(Books { periods }, order)
}

// What's in a department's form. `position` is none for a new one, and `usage` is by party.
pub data DepartmentDraft {
  position: Size?,
  name: Text,
  cost: Text,
  measure: Text,
  usage: List<Text>,
}

pub fn DepartmentDraft.new(company: Company, position: Size?) -> DepartmentDraft {
  at = position else return DepartmentDraft {
    position,
    name: "",
    cost: "",
    measure: "hours",
    usage: List.filled(company.party_count(), Text("")),
  }

  Department { name, cost, measure, usage } = company.departments[at]
  DepartmentDraft { position, name, cost: figure(cost), measure, usage: usage.map(usage_text) }
}

// No usage is shown as a blank, which makes the rest easier to read.
pub fn usage_text(usage: Amount) -> Text {
  if usage == 0 { "" } else { quantity(usage) }
}

pub fn with_department(year: Year, period: Size, draft: DepartmentDraft) -> Year {
  roster = year.books.roster()
  entered = Department {
    name: unused_name(draft.name, roster.names(), draft.position),
    cost: entered_amount(draft.cost, "The cost"),
    measure: entered_words(draft.measure, "The measure"),
    usage: List.filled_by(draft.usage.size, user => {
      entered_amount(draft.usage[user], "Usage by {roster.shown_name(user)}")
    }),
  }

  position = draft.position else return with_new_department(year, period, entered)
  with_each(year, year.order, (at, company) => {
    var departments = company.departments
    edit department = departments[position]
    (department.name, department.measure) = (entered.name, entered.measure)
    if at == period { department = entered }

    Company { ..company, departments }
  })
}

// A new department gets a new first column, where all of its users are to its right.
fn with_new_department(year: Year, period: Size, added: Department) -> Year {
  position = year.books.department_count()
  if position == max_departments {
    fail Refusal { reason: "The board holds {max_departments} departments." }
  }

  idle = Department { ..added, cost: 0, usage: List.filled(added.usage.size, Amount(0)) }
  with_each(year, year.order.with_another(:before(0)), (at, company) => {
    var departments = company.departments + [if at == period { added } else { idle }]
    for edit department in departments { department.usage.insert(position, 0) }

    Company { ..company, departments }
  })
}

// What's in a team's form. `position` counts among the teams, and `usage` is by department.
pub data TeamDraft { position: Size?, name: Text, usage: List<Text> }

pub fn TeamDraft.new(company: Company, position: Size?) -> TeamDraft {
  count = company.departments.size
  at = position else return TeamDraft { position, name: "", usage: List.filled(count, Text("")) }
  usage = company.departments.map(department => usage_text(department.usage[count + at]))
  TeamDraft { position, name: company.teams[at], usage }
}

pub fn with_team(year: Year, period: Size, draft: TeamDraft) -> Year {
  roster = year.books.roster()
  party = roster.departments.size + (draft.position else roster.teams.size)
  name = unused_name(draft.name, roster.names(), party)
  var teams = roster.teams
  if draft.position is some(at) {
    teams[at] = name
  } else {
    if teams.size == max_teams {
      fail Refusal { reason: "The board holds {max_teams} teams." }
    }

    teams.push(name)
  }

  usage = List.filled_by(draft.usage.size, at => {
    entered_amount(draft.usage[at], "Usage of {roster.shown_name(at)}")
  })

  with_each(year, year.order, (at, company) => {
    var departments = company.departments
    for used, edit department in departments {
      if draft.position is none { department.usage.push(0) }
      if at == period { department.usage[party] = usage[used] }
    }

    Company { departments, teams }
  })
}

pub fn without_party(year: Year, party: Size) -> Year {
  is_team = year.books.roster().is_team(party)
  with_each(year, if is_team { year.order } else { year.order.without(party) }, (_, company) => {
    var departments = company.departments, teams = company.teams
    if is_team { _ = teams.remove(party - departments.size) } else { _ = departments.remove(party) }
    for edit department in departments { _ = department.usage.remove(party) }

    Company { departments, teams }
  })
}

// Renames a period, or without a position, adds one that has the last one's figures.
pub fn with_period(year: Year, position: Size?, text: Str) -> Year {
  spec last = year.boards[year.boards.size - 1]
  claim if succeeds {
    result.boards == (if position is none { year.boards + [last] } else { year.boards })
  }

  var periods = year.books.periods
  name = period_name(text, year.books.names(), position)
  if position is some(at) {
    periods[at].name = name
  } else {
    if periods.size == max_periods {
      fail Refusal { reason: "The board holds {max_periods} periods." }
    }

    periods.push(Period { name, company: periods[periods.size - 1].company })
  }

  entered_year(Books { periods }, year.order)
}

pub fn without_period(year: Year, position: Size) -> Year {
  claim if succeeds { result.boards == year.boards.without(position) }

  if not year.books.has_several() { fail Refusal { reason: "The only period can't be removed." } }
  var periods = year.books.periods
  _ = periods.remove(position)
  entered_year(Books { periods }, year.order)
}
