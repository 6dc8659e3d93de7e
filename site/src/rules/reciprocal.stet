// The reciprocal method, which counts mutual service fully and so needs no order. A department's
// full cost is its own cost plus its share of every other department's full cost.
import ./company { Company, Department }
import ./equations { Fractions, satisfies, solve }
import ./reciprocal_laws {
  Chain, balances, exact_charge, exactly_charged_to, is_balanced, is_counted_usage, is_priced_at,
  leads_to_a_team, one_step_back, reaches_within,
}

part proofs/reciprocal

pub data Reciprocal {
  // What each selling team is charged in all, and `lines[team][department]` for the parts of that.
  finals: List<Int>,
  lines: List<List<Int>>,
  // `usage[department][party]` is the usage that was counted.
  usage: List<List<Int>>,
  // Cost can circle so many times that a full cost doesn't fit in an Int, and then it's none.
  full_costs: List<Int?>,
}

// The company has to have an order that works, as a Board's does.
pub fn reciprocal(company: Company) -> Reciprocal {
  claim result.finals.size == company.teams.size
  claim result.finals.sum() == company.departments.sum(department => department.cost)
  claim is_counted_usage(result.usage, company)
  claim any rates: Fractions {
    is_balanced(company, result.usage, rates) and is_priced_at(result, rates)
  }

  // No team is ever paid for using a service, and its lines add up to its charge.
  claim every team, final in result.finals {
    final >= 0
      and result.lines[team].sum() == final
      and every line in result.lines[team] { line >= 0 }
  }

  count = company.departments.size
  usage = counted_usage(company)
  rates = balancing_rates(company, usage)
  proof no_team_is_paid(company, usage, rates)
  exact_lines =
    List.filled_by(company.teams.size, team => rates.times(usage.map(row => row[count + team])))

  exact_finals = Fractions { ..rates, numerators: exact_lines.map(it => it.sum()) }
  finals = exact_finals.rounded_to(company.total_cost())
  lines = List.filled_by(finals.size, team => exact_lines[team].rounded_to(finals[team]))
  full_costs = rates.times(usage.map(row => row.sum())).numerators
    .map(numerator => { numerator.div_rounded(rates.denominator, :half_up)?.to_int() })

  prove every team in 0..finals.size {
    exact_finals.numerators[team].value() == exactly_charged_to(usage, rates, count + team)
  }

  mutual = Reciprocal { finals, lines, usage, full_costs }
  prove is_priced_at(mutual, rates)
  mutual
}

fn balancing_rates(company: Company, usage: [List<Int>]) -> Fractions {
  proved require is_counted_usage(usage, company)
  claim is_balanced(company, usage, result)

  equations = List.filled_by(usage.size, department => rate_equation(company, usage, department))
  rates = solve(equations)
  prove every at in 0..usage.size {
    balances(company, usage, rates, at) or not leads_to_a_team(company, at)
  } by {
    equation_balances(company, usage, rates, at, equations[at])
  }

  rates
}

// The unknowns are the departments' rates for a unit of usage. What a department charges, less what
// it's charged, is its own cost. One that has no usage to count gets a rate of 0.
fn rate_equation(company: Company, usage: [List<Int>], department: Size) -> List<Int> {
  var equation = usage.map(row => -row[department])
  equation[department] = max(usage[department].sum(), 1)
  equation.push(company.departments[department].cost)
  equation
}

// A department whose work never reaches a selling team couldn't pass on a charge, so what it uses
// isn't counted. That leaves equations that have exactly one answer.
fn counted_usage(company: Company) -> List<List<Int>> {
  claim is_counted_usage(result, company)

  reaches = reaches_a_team(company)
  company.departments.map(department => {
    List<Int>.filled_by(reaches.size, user => if reaches[user] {
      department.usage[user]
    } else {
      0
    })
  })
}

fn reaches_a_team(company: Company) -> List<Bool> {
  claim result.size == company.departments.size + company.teams.size
  claim every party, is_marked in result { is_marked == leads_to_a_team(company, party) }

  var reaches = List.filled_by(company.party_count(), party => company.is_team(party))

  // Each pass follows the chains of service back by at least one more department.
  for pass in 0..company.departments.size {
    // Until they're all found, each pass marks one more, so there are enough passes.
    invariant is_settled(company, reaches) or marked(reaches) >= company.teams.size + pass

    spec earlier = reaches
    for at, department in company.departments {
      invariant is_sound(company, reaches) and keeps(earlier, reaches)
      invariant follows(company, earlier, reaches, at)
      invariant reaches == earlier or not is_settled(company, earlier)

      proof one_step_back(company, at)
      if serves_any(department, reaches) { reaches[at] = true }
    }
  }

  proof none_is_missed(company, reaches)
  reaches
}

fn serves_any(department: Department, parties: [Bool]) -> Bool {
  for user, units in department.usage {
    if units > 0 and parties[user] { return true }
  }

  false
}
