// The words that the comparison's claims are stated in. Like laws.stet, none of this runs, and it
// calls none of the code that it judges.
import ./board { Board }
import ./company { Company }
import ./equations { Fractions }
import ./laws { charged_to, costs_of }
import ./reciprocal { Reciprocal }

// The party is a selling team, or its work reaches one in at most this many steps.
pub spec fn reaches_within(company: Company, party: Int, steps: Int) -> Bool {
  decreases max(steps, 0)

  if party >= company.departments.size { return true }
  party >= 0 and steps > 0 and any user, units in company.departments[party].usage {
    units > 0 and reaches_within(company, user, steps - 1)
  }
}

// A chain of service may be of any length.
pub spec data Chain { steps: Int }

pub spec fn leads_to_a_team(company: Company, party: Int) -> Bool {
  any chain: Chain { reaches_within(company, party, chain.steps) }
}

// All usage counts, except by departments that could never pass a charge on to a selling team.
pub spec fn is_counted_usage(usage: [List<Int>], company: Company) -> Bool {
  usage.size == company.departments.size and every at, department in company.departments {
    usage[at].size == department.usage.size and every user, units in department.usage {
      usage[at][user] == if leads_to_a_team(company, user) { units } else { 0 }
    }
  }
}

// Each department has a rate for a unit of its usage. Like the rates' numerators, an exact charge
// is in cents times their denominator.
pub spec fn exact_charge(usage: [List<Int>], rates: Fractions, from: Int, to: Int) -> Int {
  (rates.numerators.get(from)?.value() else 0) * (usage.get(from)?.get(to) else 0)
}

pub spec fn exactly_charged_to(usage: [List<Int>], rates: Fractions, party: Int) -> Int {
  range_list(0, usage.size).sum(from => exact_charge(usage, rates, from, party))
}

// The department charges exactly its own cost and all that it's charged.
pub spec fn balances(company: Company, usage: [List<Int>], rates: Fractions, at: Int) -> Bool {
  require 0 <= at < usage.size and usage.size == rates.numerators.size == company.departments.size

  own = company.departments[at].cost * rates.denominator.value()
  rates.numerators[at].value() * usage[at].sum() == own + exactly_charged_to(usage, rates, at)
}

// These are the reciprocal method's equations.
pub spec fn is_balanced(company: Company, usage: [List<Int>], rates: Fractions) -> Bool {
  rates.denominator.value() > 0
    and usage.size == rates.numerators.size == company.departments.size
    and every at in 0..usage.size {
      balances(company, usage, rates, at) or not leads_to_a_team(company, at)
    }
}

pub spec fn is_within_a_cent(cents: Int, exact: Int, scale: Int) -> Bool {
  -scale < cents * scale - exact <= scale
}

// Each team's charge, and each line of it, is within a cent of what its usage costs at the rates.
pub spec fn is_priced_at(mutual: Reciprocal, rates: Fractions) -> Bool {
  (usage, scale) = (mutual.usage, rates.denominator.value())
  mutual.lines.size == mutual.finals.size and every team, lines in mutual.lines {
    party = usage.size + team
    is_within_a_cent(mutual.finals[team], exactly_charged_to(usage, rates, party), scale)
      and lines.size == usage.size
      and every from, line in lines {
        is_within_a_cent(line, exact_charge(usage, rates, from, party), scale)
      }
  }
}

pub proof fn chain_leads(company: Company, party: Int, chain: Chain) {
  claim if reaches_within(company, party, chain.steps) { leads_to_a_team(company, party) }
}

pub proof fn one_step_back(company: Company, at: Int) {
  require 0 <= at < company.departments.size
  claim every user, units in company.departments[at].usage {
    if units > 0 and leads_to_a_team(company, user) { leads_to_a_team(company, at) }
  } by {
    prove every chain: Chain {
      if reaches_within(company, user, chain.steps) { leads_to_a_team(company, at) }
    } by {
      prove reaches_within(company, user, max(chain.steps, 0))
      chain_leads(company, at, Chain { steps: max(chain.steps, 0) + 1 })
    }
  }
}

// On a board, what's left uncounted is only usage by departments that have no costs at all.
pub proof fn costs_lead_to_a_team(board: Board, department: Int) {
  spec (company, order, charges) = (board.company, board.order, board.charges)

  require 0 <= department < company.departments.size

  claim costs_of(company, charges, department) <= 0 or leads_to_a_team(company, department)

  decreases order.columns.size - order.columns[department]

  if costs_of(company, charges, department) <= 0 { return }
  row = charges.rows[department]
  prove row.sum() > 0
  prove any amount in row { amount > 0 }
  if row.find_where(amount => amount > 0) is some(user) {
    if user < company.departments.size {
      prove every other in charges.rows { (other.get(user) else 0) >= 0 }
      prove charged_to(charges, user) >= row[user]
      costs_lead_to_a_team(board, user)
    }

    chain_leads(company, user, Chain { steps: 0 })
    one_step_back(company, department)
  }
}
