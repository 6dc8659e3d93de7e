// The step-down method. Column by column, each department shares out its own cost, and all that it
// has been charged, among the users to its right.
import decimal
import ./company { Company }
import ./laws { charged_to, has_closed, is_shared_out, runs_right, usage_to_the_right }
import ./order { Order }

// `rows[department][party]` is what the department charges that party, in cents.
pub data Charges { rows: List<List<Int>> }

pub fn Charges.received_by(self, party: Size) -> Int { @rows.sum(row => row[party]) }

// A department's own cost, and what the others have charged it.
pub fn Charges.accumulated(self, company: Company, department: Size) -> Int {
  company.departments[department].cost + @received_by(department)
}

// A department's usage by each party, with 0 for those that it may not charge.
pub fn chargeable_usage(company: Company, order: Order, department: Size) -> List<Int> {
  require department < order.columns.size == company.departments.size
  claim result == usage_to_the_right(company, order, department)

  List<Int>.filled_by(company.party_count(), user => {
    if order.is_right_of(user, department) { company.usage(department, user) } else { 0 }
  })
}

// Splits an amount by the largest remainder method. If no weight is positive, nobody gets any.
pub fn share_out(amount: Int, weights: [Int]) -> List<Int> {
  require amount >= 0 and every weight in weights { weight >= 0 }
  claim result.size == weights.size and is_shared_out(result, amount, weights)
  claim every at, share in result { share == 0 or (share > 0 and weights[at] > 0) }

  decimal.split_by_weights(amount, weights) else List.filled(weights.size, 0)
}

// A department that has no users to its right charges nobody, and so is left with its costs.
pub fn step_down(company: Company, order: Order) -> Charges {
  require order.columns.size == company.departments.size
  claim runs_right(company, order, result)
  claim every department in 0..order.columns.size { has_closed(company, order, result, department) }

  count = company.departments.size
  var charges = Charges { rows: List.filled(count, List.filled(company.party_count(), 0)) }
  for column in 0..count {
    for department in 0..count {
      invariant every done in 0..count {
        if (order.columns[done], done) < (column, department) {
          has_closed(company, order, charges, done)
        }
      }

      if order.columns[department] == column { charges.close(company, order, department) }
    }
  }

  charges
}

fn Charges.close(edit self, company: Company, order: Order, department: Size) {
  proved require department < order.columns.size == company.departments.size
  proved require runs_right(company, order, self)
  claim runs_right(company, order, self) and has_closed(company, order, self, department)
  claim every other, column in order.columns {
    if column <= order.columns[department] and has_closed(company, order, old self, other) {
      has_closed(company, order, self, other)
    }
  }

  usage = chargeable_usage(company, order, department)
  @rows[department] = share_out(@accumulated(company, department), usage)

  // Nothing is charged backward, so a department that has closed stays closed.
  prove every other, column in order.columns {
    if column <= order.columns[department] {
      charged_to(self, other) == charged_to(old self, other)
    }
  }
}
