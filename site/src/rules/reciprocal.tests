import ./amounts { max_amount }
import ./board { Board }
import ./company { max_departments }
import ./fixtures { Drawn, chain_company, department, random_board, small_company }

test "two departments that serve each other" {
  // B = 600 + 0.1 T and T = 116 + 0.2 B, so B = 611.6 / 0.98 and T = 236 / 0.98.
  full = reciprocal(small_company())
  expect full.full_costs == [some(624_08), some(240_82)]
  expect full.finals == [379_88, 336_12]
  expect full.lines == [[187_23, 192_65], [312_04, 24_08]]
}

test "a chain of service is followed to its end" {
  expect reciprocal(chain_company()).finals == [60_00]
}

test "the longest chain is followed to its end, whichever way it's listed" {
  line: List<Int> = each([0, 1, 2, 3, 4, 5, 6, 7], [7, 6, 5, 4, 3, 2, 1, 0])

  // Each serves only the next, and the last serves Motor. Then the first serves Home as well.
  var departments = List.filled_by(8, at => department("Link {at}", 0, List.filled(10, 0)))
  for turn, at in line { departments[at].usage[line.get(turn + 1) else 9] = 1 }

  departments[line[0]].cost = 90_00
  expect reciprocal(Company { departments, teams: ["Home", "Motor"] }).finals == [0, 90_00]
  departments[line[0]].usage[8] = 2
  expect reciprocal(Company { departments, teams: ["Home", "Motor"] }).finals == [60_00, 30_00]
}

test "departments that work almost wholly for each other lose no cent" {
  departments = [
    department("A", max_amount, [0, 9_999_999_999, 1, 0]),
    department("B", 0, [9_999_999_999, 0, 0, 1]),
  ]

  // Home gets 1 / (2 - 1e-10) of the cost.
  full = reciprocal(Company { departments, teams: ["Home", "Motor"] })
  expect full.finals == [500_000_000_025, 499_999_999_975]
  expect full.full_costs[0] is none
}

test "departments that serve only each other aren't charged" {
  departments = [
    department("Post", 9_00, [0, 5, 0, 1]),
    department("A", 0, [0, 0, 1, 0]),
    department("B", 0, [0, 1, 0, 0]),
  ]

  expect reciprocal(Company { departments, teams: ["Home"] }).lines == [[9_00, 0, 0]]
}

test "any board's comparison adds up" (drawn: Drawn) {
  board = Board(drawn.company(), drawn.order()) catch _ { return }
  full = reciprocal(board.company)
  expect full.finals.sum() == board.company.total_cost()
  expect full.lines.map(lines => lines.sum()) == full.finals
  expect full.lines.all(lines => lines.all(line => line >= 0))
}

test "it agrees with passing costs around until they settle" (costs: [u32; 3], usage: [u8; 15]) {
  departments = List.filled_by(3, at => {
    units = List.filled_by(5, user => if user == at {
      0
    } else {
      Int(usage[at * 5 + user]) % 9 + user / 4
    })

    department("Department {at}", costs[at], units)
  })

  var held = List.filled_by(5, party => F64(costs.get(party) else 0))
  for _ in 0..600 {
    for at, giver in departments {
      amount = replace(edit held[at], 0.0)
      for user, units in giver.usage { held[user] += amount * F64(units) / F64(giver.usage.sum()) }
    }
  }

  for team, final in reciprocal(Company { departments, teams: ["Home", "Motor"] }).finals {
    expect (F64(final) - held[3 + team]).abs() < 0.501
  }
}

fn finds_a_team(company: Company, party: Size) -> Bool {
  var found: List<Size> = [party], next = 0
  while found.get(next) is some(at) {
    if at >= company.departments.size { return true }
    for user, units in company.departments[at].usage {
      if units > 0 and not found.has(user) { found.push(user) }
    }

    next += 1
  }

  false
}

// Another way to the same answer, as `[team][department]` in cents. The departments close one at a
// time, and those that served one then serve its users in its place. Nothing is subtracted, so the
// floats stay within a small part of a cent, however often cost circles.
fn lines_by_closing(company: Company) -> List<List<F64>> {
  (count, teams) = (company.departments.size, company.teams.size)

  // After the departments, there's an account for what each team gets from each department.
  var held = List.filled(count + teams * count, 0.0)
  var work = List.filled(count, held)
  for at, giver in company.departments {
    held[at] = F64(giver.cost)
    for user, units in giver.usage {
      account = if user < count { user } else { count + (user - count) * count + at }
      if finds_a_team(company, user) { work[at][account] = F64(units) }
    }
  }

  for closing in 0..count {
    work[closing][closing] = 0.0
    whole = work[closing].sum()
    if whole == 0.0 { continue }

    shares = work[closing].map(units => units / whole)
    pass_on(edit held, closing, shares)
    for open in closing + 1..count { pass_on(edit work[open], closing, shares) }
  }

  List.filled_by(teams, team => List.filled_by(count, at => held[count + team * count + at]))
}

fn pass_on(edit accounts: List<F64>, from: Size, shares: [F64]) {
  amount = replace(edit accounts[from], 0.0)
  for to, share in shares { accounts[to] += amount * share }
}

// Each is rounded up or down, and none is rounded up ahead of one with a larger remainder.
fn is_fairly_rounded(cents: [Int], exact: [F64]) -> Bool {
  float_error = 0.02
  errors = List.filled_by(exact.size, at => F64(cents[at]) - exact[at])
  cents.size == exact.size
    and errors.all(one => one.abs() < 1.0 and errors.all(other => one - other < 1.0 + float_error))
}

test "on a board of any size, it agrees with closing the departments one at a time" (seed: u64) {
  company = random_board(seed, Size(each(1..=max_departments))).company
  (full, exact) = (reciprocal(company), lines_by_closing(company))
  expect is_fairly_rounded(full.finals, exact.map(lines => lines.sum()))
  expect full.lines.map(lines => lines.sum()) == full.finals
  for team, lines in full.lines { expect is_fairly_rounded(lines, exact[team]) }
}

test "the full costs satisfy the equations that the page shows" (seed: u64) {
  company = random_board(seed, Size(each(1..=max_departments))).company
  full = reciprocal(company)
  for at, giver in company.departments {
    expect full.usage[at] == List.filled_by(company.party_count(), user => {
      if finds_a_team(company, user) { Int(giver.usage[user]) } else { 0 }
    })
  }

  // One that's too large to show has its own test above.
  costs = full.full_costs.filter_map(cost => cost)
  if costs.size < company.departments.size { return }

  for at, giver in company.departments {
    var owed = F64(giver.cost), rounding = 0.5 + F64(costs[at]) * 1e-14
    for from, usage in full.usage {
      if usage[at] == 0 { continue }
      share = F64(usage[at]) / F64(usage.sum())
      owed += F64(costs[from]) * share
      rounding += 0.5 * share
    }

    expect (F64(costs[at]) - owed).abs() <= rounding
  }
}
