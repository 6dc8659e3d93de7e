// The words that the claims are stated in. None of this runs, and it calls none of the code that
// it judges, so that one slip can't change both.
import ./company { Company }
import ./order { Order, Place }
import ./step_down { Charges }

// The selling teams stand in a column of their own, past any that a department can have.
pub spec fn column_of(order: Order, party: Int) -> Int {
  order.columns.get(party) else order.columns.size
}

// The two rankings agree on who is left of whom, and so on who shares a column.
pub spec fn stand_alike(one: [Int], other: [Int]) -> Bool {
  one.size == other.size and every a in 0..one.size {
    every b in 0..one.size { (one[a] < one[b]) == (other[a] < other[b]) }
  }
}

// The department is at the place, and the others stand as they did among themselves.
pub spec fn is_moved(was: Order, department: Int, place: Place, now: Order) -> Bool {
  if not (0 <= department < was.columns.size == now.columns.size) { return false }

  stand_alike(was.columns.without(department), now.columns.without(department))
    and every other, column in was.columns {
      other == department or stands_by(place, column, now.columns[other] - now.columns[department])
    }
}

// There's one more department, which is at the place, and the others stand as they did.
pub spec fn is_added(was: Order, place: Place, now: Order) -> Bool {
  count = was.columns.size
  now.columns.size == count + 1
    and stand_alike(was.columns, now.columns[..count])
    and every other, column in was.columns {
      stands_by(place, column, now.columns[other] - now.columns[count])
    }
}

// Whoever was in this column is on the proper side of a department that's been put at the place.
// `offset` is how many columns to its right they are now.
pub spec fn stands_by(place: Place, column: Int, offset: Int) -> Bool {
  match place {
    :within(joined) => (offset < 0) == (column < joined) and (offset > 0) == (column > joined)
    :before(next) => (offset < 0) == (column < next) and (offset > 0) == (column >= next)
  }
}

// A department is left of each that costs less, and of each that costs the same and is listed
// later.
pub spec fn is_largest_first(order: Order, costs: [Int]) -> Bool {
  order.columns.size == costs.size and every a, cost in costs {
    every b, other in costs {
      if cost > other or (cost == other and a < b) { order.columns[a] < order.columns[b] }
    }
  }
}

pub spec fn usage_to_the_right(company: Company, order: Order, department: Int) -> List<Int> {
  require 0 <= department < company.departments.size

  usage = company.departments[department].usage
  range_list(0, usage.size).map(user => {
    if column_of(order, user) > column_of(order, department) { usage[user] } else { 0 }
  })
}

pub spec fn charged_to(charges: Charges, party: Int) -> Int {
  charges.rows.sum(row => row.get(party) else 0)
}

pub spec fn costs_of(company: Company, charges: Charges, department: Int) -> Int {
  require 0 <= department < company.departments.size

  company.departments[department].cost + charged_to(charges, department)
}

// There's an amount for each department and party, and only users to the right are charged.
pub spec fn runs_right(company: Company, order: Order, charges: Charges) -> Bool {
  charges.rows.size == company.departments.size and every department, row in charges.rows {
    usage = company.departments[department].usage
    row.size == usage.size and every user, amount in row {
      amount == 0
        or (amount > 0
          and usage[user] > 0
          and column_of(order, user) > column_of(order, department))
    }
  }
}

// The shares add up to the amount, and each is less than a cent from its exact proportion. If
// nobody has any weight, nothing is shared.
pub spec fn is_shared_out(shares: [Int], amount: Int, weights: [Int]) -> Bool {
  whole = weights.sum()
  if whole == 0 { return shares.sum() == 0 }

  shares.size == weights.size
    and shares.sum() == amount
    and every at, share in shares { -whole < share * whole - amount * weights[at] < whole }
}

// The department has shared out its own cost and all that it's charged, by the usage to its right.
pub spec fn has_closed(company: Company, order: Order, charges: Charges, department: Int) -> Bool {
  0 <= department < company.departments.size == charges.rows.size
    and is_shared_out(
      charges.rows[department],
      costs_of(company, charges, department),
      usage_to_the_right(company, order, department),
    )
}

// The department has costs, of its own or charged to it, and no users to its right.
pub spec fn is_stranded(company: Company, order: Order, charges: Charges, department: Int) -> Bool {
  require 0 <= department < company.departments.size

  costs_of(company, charges, department) > 0
    and usage_to_the_right(company, order, department).sum() == 0
}

// What the teams that pay more than the target overpay, in all.
pub spec fn overpaid(finals: [Int], target: [Int]) -> Int {
  range_list(0, finals.size).sum(team => max(finals[team] - (target.get(team) else 0), 0))
}

// If every department closes and none is stranded, the selling teams get all of the costs.
pub proof fn nothing_is_lost(company: Company, order: Order, charges: Charges) {
  require runs_right(company, order, charges)
  require every department in 0..company.departments.size {
    has_closed(company, order, charges, department)
      and not is_stranded(company, order, charges, department)
  }

  spec count = company.departments.size
  spec teams = range_list(count, count + company.teams.size)
  claim teams.sum(team => charged_to(charges, team)) == company.departments.sum(it => it.cost)

  departments = range_list(0, count)
  parties = range_list(0, count + company.teams.size)
  prove parties == departments + teams

  // All that's charged is received by someone.
  sum_by_rows_or_columns(
    charges.rows,
    parties,
    (row, party) => row.get(party) else 0,
    row => row.sum(),
    party => charged_to(charges, party),
  )

  // All that's charged is also the original costs, and what the departments receive.
  prove every at in 0..count { charges.rows[at].sum() == costs_of(company, charges, at) }
  prove every done in 0..=count {
    charges.rows[..done].sum(row => row.sum())
      == company.departments[..done].sum(it => it.cost)
        + range_list(0, done).sum(party => charged_to(charges, party))
  }
}

// Since no column is empty, an order is settled by who is left of whom.
pub proof fn sides_settle_the_order(one: Order, other: Order) {
  require stand_alike(one.columns, other.columns)
  claim one == other

  prove every at in 0..one.columns.size { one.columns[at] == other.columns[at] } by {
    is_no_later(one, other, at)
    is_no_later(other, one, at)
  }
}

proof fn is_no_later(one: Order, other: Order, department: Int) {
  require 0 <= department < one.columns.size and stand_alike(one.columns, other.columns)
  claim one.columns[department] <= other.columns[department]
  decreases one.columns[department]

  column = one.columns[department]
  if column > 0 and one.columns.find(column - 1) is some(left) { is_no_later(one, other, left) }
}

pub proof fn a_move_has_one_outcome(was: Order, department: Int, place: Place, one: Order) {
  require is_moved(was, department, place, one)
  claim every other: Order {
    if is_moved(was, department, place, other) { one == other }
  } by {
    sides_settle_the_order(one, other)
  }
}

pub proof fn costs_settle_the_order(one: Order, costs: [Int]) {
  require is_largest_first(one, costs)
  claim every other: Order {
    if is_largest_first(other, costs) { one == other }
  } by {
    sides_settle_the_order(one, other)
  }
}
