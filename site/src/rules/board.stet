// A company with its departments in an order that works. Only this file can make or change a Board,
// so whatever the page shows keeps the rules that are claimed here.
import ./amounts { dollars }
import ./company { Company }
import ./direction { set_apart }
import ./laws { charged_to, costs_of, has_closed, is_stranded, nothing_is_lost, runs_right }
import ./order { Order }
import ./step_down { Charges, chargeable_usage, step_down }

// The department would be left with this many cents, and no users to its right.
pub data Stranded { name: Text, amount: Int }

// `finals` has each selling team's final charge.
pub type Board {
  pub readonly company: Company,
  pub readonly order: Order,
  pub readonly charges: Charges,
  pub readonly finals: List<Int>,
}
  claim @order.columns.size == @company.departments.size and @finals.size == @company.teams.size
  // The charges follow from this company and this order alone.
  claim @charges == step_down(@company, @order)
  // The selling teams' final charges equal the original costs to the cent.
  claim @finals.sum() == @company.departments.sum(department => department.cost)
  claim every team, final in @finals {
    final == charged_to(@charges, @company.departments.size + team)
  }
  // No department charges its own column or an earlier one.
  claim runs_right(@company, @order, @charges)
  // Each passes on all that it has, in proportion to usage.
  claim every department in 0..@company.departments.size {
    has_closed(@company, @order, @charges, department)
      and not is_stranded(@company, @order, @charges, department)
  }
  // No team is ever paid for using a service.
  claim every final in @finals { final >= 0 }

pub fn Board.new(take company: Company, take order: Order) -> Board {
  require order.columns.size == company.departments.size
  claim fails == strands_someone(company, order, step_down(company, order))
  claim if succeeds { result.company == company and result.order == order }

  // A refusal names a department that really is stranded, with all that it would be left with.
  claim if fails Stranded(refusal) {
    is_true_of(refusal, company, order, step_down(company, order))
  }

  charges = step_down(company, order)
  count = company.departments.size
  for at, department in company.departments {
    invariant every done in 0..at { not is_stranded(company, order, charges, done) }

    amount = charges.accumulated(company, at)
    if amount > 0 and chargeable_usage(company, order, at).sum() == 0 {
      fail Stranded { name: department.name, amount }
    }
  }

  finals = List.filled_by(company.teams.size, team => charges.received_by(count + team))
  proof nothing_is_lost(company, order, charges)
  prove finals
    == range_list(count, count + company.teams.size).map(team => charged_to(charges, team))
  Board { company, order, charges, finals }
}

spec fn strands_someone(company: Company, order: Order, charges: Charges) -> Bool {
  any department in 0..company.departments.size { is_stranded(company, order, charges, department) }
}

spec fn is_true_of(refusal: Stranded, company: Company, order: Order, charges: Charges) -> Bool {
  any at, department in company.departments {
    is_stranded(company, order, charges, at)
      and refusal.name == department.name
      and refusal.amount == costs_of(company, charges, at)
  }
}

pub fn Board.passed_on(self, department: Size) -> Int { @charges.rows[department].sum() }

// How much of a department's work is for users to its right.
pub fn Board.chargeable(self, department: Size) -> Int {
  chargeable_usage(@company, @order, department).sum()
}

pub fn Board.uncharged(self, department: Size) -> Int {
  @company.departments[department].usage.sum() - @chargeable(department)
}

pub fn Stranded.reason(self) -> Text {
  "{set_apart(@name)} would be left with {dollars(@amount)} and no users to its right."
}
