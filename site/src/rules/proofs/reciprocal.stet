// Why the comparison follows every chain of service, and why its rates pay no team.
part of reciprocal

// The teams are marked, and so are only departments that lead to one.
spec fn is_sound(company: Company, marks: [Bool]) -> Bool {
  marks.size == company.departments.size + company.teams.size and every party, is_marked in marks {
    if is_marked { leads_to_a_team(company, party) } else { party < company.departments.size }
  }
}

// Each of the first departments is marked in `marks` if one of its users is in `users`.
spec fn follows(company: Company, users: [Bool], marks: [Bool], count: Int) -> Bool {
  every at, department in company.departments {
    every user, units in department.usage {
      if at < count and units > 0 and users.get(user) == true { marks.get(at) == true }
    }
  }
}

spec fn keeps(earlier: [Bool], marks: [Bool]) -> Bool {
  earlier.size == marks.size
    and every party, was_marked in earlier { not was_marked or marks[party] }
}

spec fn marked(marks: [Bool]) -> Int { marks.count(it => it) }

// Another pass would mark nothing new.
spec fn is_settled(company: Company, marks: [Bool]) -> Bool {
  follows(company, marks, marks, company.departments.size)
}

proof fn none_is_missed(company: Company, marks: [Bool]) {
  require is_sound(company, marks) and is_settled(company, marks)
  claim every party, is_marked in marks { is_marked or not leads_to_a_team(company, party) }

  prove every chain: Chain {
    every party, is_marked in marks { is_marked or not reaches_within(company, party, chain.steps) }
  } by {
    none_is_missed_within(company, marks, chain.steps)
  }
}

proof fn none_is_missed_within(company: Company, marks: [Bool], steps: Int) {
  require is_sound(company, marks) and is_settled(company, marks)
  claim every party, is_marked in marks { is_marked or not reaches_within(company, party, steps) }
  decreases max(steps, 0)

  if steps > 0 { none_is_missed_within(company, marks, steps - 1) }
}

proof fn has_usage_if_it_leads(company: Company, usage: [List<Int>], at: Int) {
  require is_counted_usage(usage, company) and 0 <= at < usage.size
  claim every units in usage[at] { units >= 0 }
  claim if leads_to_a_team(company, at) {
    usage[at].sum() > 0
  } else {
    every units in usage[at] { units == 0 }
  }

  one_step_back(company, at)
}

proof fn equation_balances(
  company: Company,
  usage: [List<Int>],
  rates: Fractions,
  at: Int,
  equation: [Int],
) {
  spec count = usage.size

  require is_counted_usage(usage, company) and 0 <= at < count == rates.numerators.size
  require satisfies(rates, equation) and equation[count] == company.departments[at].cost
  require every from in 0..count {
    equation[from] == if from == at { max(usage[at].sum(), 1) } else { -usage[from][at] }
  }

  claim balances(company, usage, rates, at) or not leads_to_a_team(company, at)

  if not leads_to_a_team(company, at) { return }
  has_usage_if_it_leads(company, usage, at)
  prove usage[at][at] == 0
  prove every done in 0..=count {
    range_list(0, done).sum(from => rates.numerators[from].value() * equation[from])
        + range_list(0, done).sum(from => exact_charge(usage, rates, from, at))
      == if done > at { rates.numerators[at].value() * usage[at].sum() } else { 0 }
  }
}

// The part of an exact charge that's below zero.
spec fn refund(usage: [List<Int>], rates: Fractions, from: Int, to: Int) -> Int {
  max(-exact_charge(usage, rates, from, to), 0)
}

spec fn refunds_to(usage: [List<Int>], rates: Fractions, to: Int) -> Int {
  range_list(0, usage.size).sum(from => refund(usage, rates, from, to))
}

spec fn refunds_by(usage: [List<Int>], rates: Fractions, from: Int, parties: Int) -> Int {
  range_list(0, parties).sum(to => refund(usage, rates, from, to))
}

// Since no cost is negative, a department refunds no more than it's refunded.
proof fn refunds_are_passed_on(company: Company, usage: [List<Int>], rates: Fractions, at: Int) {
  spec parties = company.departments.size + company.teams.size

  require is_counted_usage(usage, company)
    and is_balanced(company, usage, rates)
    and 0 <= at < usage.size

  claim refunds_by(usage, rates, at, parties) <= refunds_to(usage, rates, at)

  has_usage_if_it_leads(company, usage, at)
  rate = rates.numerators[at].value()
  if rate >= 0 or not leads_to_a_team(company, at) { return }

  sum_scaled(range_list(0, parties), -rate, to => usage[at][to], to => refund(usage, rates, at, to))
  prove refunds_by(usage, rates, at, parties) == -rate * usage[at].sum()
  prove every done in 0..=usage.size {
    range_list(0, done).sum(from => refund(usage, rates, from, at))
        + range_list(0, done).sum(from => exact_charge(usage, rates, from, at))
      >= 0
  }

  prove company.departments[at].cost * rates.denominator.value() >= 0
}

// So all refunds go to departments, and none is left for a team.
proof fn no_team_is_paid(company: Company, usage: [List<Int>], rates: Fractions) {
  spec (count, parties) = (usage.size, usage.size + company.teams.size)

  require is_counted_usage(usage, company) and is_balanced(company, usage, rates)

  claim every team in count..parties {
    exactly_charged_to(usage, rates, team) >= 0
      and every from in 0..count { exact_charge(usage, rates, from, team) >= 0 }
  } by {
    prove refunds_to(usage, rates, team) == 0
    prove every from in 0..count { refund(usage, rates, from, team) == 0 }
  }

  (departments, teams) = (range_list(0, count), range_list(count, parties))
  prove range_list(0, parties) == departments + teams
  sum_by_rows_or_columns(
    departments,
    range_list(0, parties),
    (from, to) => refund(usage, rates, from, to),
    from => refunds_by(usage, rates, from, parties),
    to => refunds_to(usage, rates, to),
  )

  prove every at in 0..count {
    refunds_by(usage, rates, at, parties) <= refunds_to(usage, rates, at)
  } by {
    refunds_are_passed_on(company, usage, rates, at)
  }

  sum_le(
    departments,
    at => refunds_by(usage, rates, at, parties),
    at => refunds_to(usage, rates, at),
  )
  prove teams.sum(to => refunds_to(usage, rates, to)) <= 0
  prove every to in teams { refunds_to(usage, rates, to) >= 0 }
}
