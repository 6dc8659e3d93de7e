// Traces each original cost through the charges to the selling teams.
import ./board { Board }
import ./company { Company }
import ./laws { is_shared_out }
import ./step_down { share_out }
import ./year { Year }

// Some cents, and the parties that they went through. The first is the department whose cost they
// were, and the last is the selling team that pays them.
pub data Route { stops: List<Size>, amount: Int }

pub fn Route.origin(self) -> Size { @stops[0] }

pub fn Route.end(self) -> Size { @stops[@stops.size - 1] }

// What a person has chosen to follow.
pub type Subject = everything | party(Size) | charge(from: Size, to: Size)

pub fn subjects(year: Year) -> List<Subject> {
  count = year.books.roster().party_count()
  var all: List<Subject> = [:everything]
  for party in 0..count { all.push(:party(party)) }

  for from in year.order.left_to_right() {
    for to in 0..count {
      if year.charge(from, to) > 0 { all.push(:charge(from, to)) }
    }
  }

  all
}

pub fn Subject.label(self, company: Company) -> Text {
  match self {
    :everything => "Every charge"
    :party(party) if company.is_team(party) => "All that {company.shown_name(party)} pays"
    :party(party) => "All that {company.shown_name(party)} passes on"
    :charge(from, to) => "{company.shown_name(from)} → {company.shown_name(to)}"
  }
}

pub fn Route.involves(self, subject: Subject) -> Bool {
  match subject {
    :everything => true
    :party(party) => @stops.has(party)
    :charge(from, to) => @stops.find(from) is some(at) and @stops.get(at + 1) == to
  }
}

pub fn amount_involving(routes: [Route], subject: Subject) -> Int {
  routes.sum(route => if route.involves(subject) { route.amount } else { 0 })
}

// Each period is traced alone, and a route has the sum of what went that way in each.
pub fn summed_routes(year: Year) -> List<Route> {
  var amounts = Map<List<Size>, Int>()
  for board in year.boards {
    for route in trace_routes(board) { amounts.get_or_insert(route.stops, 0) += route.amount }
  }

  amounts.map((stops, amount) => Route { stops, amount })
}

// The routes add up to each original cost, each charge and each final charge, to the cent.
pub fn trace_routes(board: Board) -> List<Route> {
  var arrived = List.filled(board.company.party_count(), List<Route>())
  for at, department in board.company.departments {
    arrived[at].push(Route { stops: [at], amount: department.cost })
  }

  for department in board.order.left_to_right() {
    var held = replace(edit arrived[department], [])
    for user, charge in board.charges.rows[department] {
      arrived[user].append(draw_from(edit held, charge, user))
    }
  }

  arrived.flat_map(routes => routes)
}

// Takes a charge out of what a department holds, in proportion. Sharing out what's left, and not
// what there was at first, means that the last charge takes exactly the remaining cents.
fn draw_from(edit held: List<Route>, charge: Int, user: Size) -> List<Route> {
  claim held.size == (old held).size
    and every at, route in held { route.stops == (old held)[at].stops }
  claim is_shared_out(taken(old held, held), charge, (old held).map(route => route.amount))
  claim result.sum(route => route.amount) == taken(old held, held).sum()
  claim every at, amount in taken(old held, held) {
    amount == 0 or any route in result {
      route.amount == amount and route.stops == held[at].stops + [user]
    }
  }

  var drawn = List<Route>()
  slices = share_out(charge, held.map(route => route.amount))
  for at, amount in slices {
    invariant held.size == (old held).size and every i, route in held {
      route.stops == (old held)[i].stops
        and route.amount == (old held)[i].amount - (if i < at { slices[i] } else { 0 })
    }

    invariant drawn.sum(route => route.amount) == slices[..at].sum()

    held[at].amount -= amount
    if amount > 0 { drawn.push(Route { stops: held[at].stops + [user], amount }) }
  }

  drawn
}

// The cents that have gone from each route.
spec fn taken(was: [Route], now: [Route]) -> [Int] {
  require was.size == now.size

  range_list(0, was.size).map(at => was[at].amount - now[at].amount)
}
