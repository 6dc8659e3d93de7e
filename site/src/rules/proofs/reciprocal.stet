// Why the comparison follows every chain of service.
part of reciprocal

// The teams are marked, and so are only departments that lead to one.
spec fn is_sound(company: Company, marks: [Bool]) -> Bool {
  marks.size == company.departments.size + company.teams.size and every party, is_marked in marks {
    if is_marked { leads_to_a_team(company, party) } else { party < company.departments.size }
  }
}

// Each of the first departments is marked in `marks` if one of its users is in `users`.
spec fn follows(company: Company, users: [Bool], marks: [Bool], count: Int) -> Bool {
  every at, department in company.departments {
    every user, units in department.usage {
      if at < count and units > 0 and users.get(user) == true { marks.get(at) == true }
    }
  }
}

spec fn keeps(earlier: [Bool], marks: [Bool]) -> Bool {
  earlier.size == marks.size
    and every party, was_marked in earlier { not was_marked or marks[party] }
}

spec fn marked(marks: [Bool]) -> Int { marks.count(it => it) }

// Another pass would mark nothing new.
spec fn is_settled(company: Company, marks: [Bool]) -> Bool {
  follows(company, marks, marks, company.departments.size)
}

proof fn the_teams_are_a_start(company: Company, marks: [Bool]) {
  spec count = company.departments.size

  require marks == List.filled(count, false) + List.filled(company.teams.size, true)

  claim is_sound(company, marks) and marked(marks) == company.teams.size

  prove every party in count..marks.size { leads_to_a_team(company, party) } by {
    chain_leads(company, party, Chain { steps: 0 })
  }
}

proof fn more_are_marked(earlier: [Bool], marks: [Bool]) {
  require keeps(earlier, marks)
  claim marked(marks) > marked(earlier) or marks == earlier

  if marks.size > 0 { more_are_marked(earlier[1..], marks[1..]) }
}

proof fn none_is_missed(company: Company, marks: [Bool]) {
  require is_sound(company, marks) and is_settled(company, marks)
  claim every party, is_marked in marks { is_marked or not leads_to_a_team(company, party) }

  prove every chain: Chain {
    every party, is_marked in marks { is_marked or not reaches_within(company, party, chain.steps) }
  } by {
    none_is_missed_within(company, marks, chain.steps)
  }
}

proof fn none_is_missed_within(company: Company, marks: [Bool], steps: Int) {
  require is_sound(company, marks) and is_settled(company, marks)
  claim every party, is_marked in marks { is_marked or not reaches_within(company, party, steps) }
  decreases max(steps, 0)

  if steps > 0 { none_is_missed_within(company, marks, steps - 1) }
}
