import random
import ./amounts { Amount, max_amount }
import ./board { Board }
import ./books { Books, Period }
import ./company { Company, Department, Name, max_teams }
import ./order { Order }
import ./year { Year }

// How each refusal of a cost or a usage ends.
pub const amount_rule = "has to be a number from 0 to 10 billion, with at most two decimals."

// The cost is in cents, and the usage in whole units.
pub fn department(take name: Name, cost: Amount, usage: [Int]) -> Department {
  Department { name, cost, measure: "units", usage: usage.map(units => Amount(units * 100)) }
}

// Small enough to work out by hand. The parties are Building, Technology, Home and Motor.
pub fn small_company() -> Company {
  Company {
    departments: [
      department("Building", 600_00, [0, 2, 3, 5]),
      department("Technology", 116_00, [1, 0, 8, 1]),
    ],
    teams: ["Home", "Motor"],
  }
}

// The text that the page saved for that company before there were periods.
pub const small_before_periods = `{"company":{"departments":[`
  + `{"name":"Building","cost":60000,"measure":"units","usage":[0,200,300,500]},`
  + `{"name":"Technology","cost":11600,"measure":"units","usage":[100,0,800,100]}`
  + `],"teams":["Home","Motor"]},"order":{"columns":[0,1]}}`

// Security's only user is Building, which has no cost of its own and whose only user is Technology.
pub fn chain_company() -> Company {
  Company {
    departments: [
      department("Security", 50_00, [0, 1, 0, 0]),
      department("Building", 0, [0, 0, 1, 0]),
      department("Technology", 10_00, [0, 0, 0, 1]),
    ],
    teams: ["Home"],
  }
}

// The lines of "Three departments" as a file.
pub const three_lines: List<Text> = [
  "Department,Column,Cost,Measure,Technology,Personnel,Buildings,Motor,Home",
  "Technology,1,600000.00,tickets,0.00,20.00,10.00,50.00,20.00",
  "Personnel,2,240000.00,employees,40.00,0.00,10.00,10.00,40.00",
  "Buildings,3,360000.00,rooms,50.00,10.00,0.00,10.00,30.00",
  "Motor,team,,,,,,,",
  "Home,team,,,,,,,",
]

pub const quarter_lines: List<Text> = [
  "Period,Department,Column,Cost,Measure,Technology,Personnel,Buildings,Motor,Home",
  "Q1,Technology,1,600000,tickets,0,20,10,50,20",
  "Q1,Personnel,2,240000,employees,40,0,10,10,40",
  "Q1,Buildings,3,360000,rooms,50,10,0,10,30",
  "Q2,Technology,1,900000,tickets,0,40,20,20,20",
  "Q2,Personnel,2,300000,employees,50,0,10,0,0",
  "Q2,Buildings,3,300000,rooms,10,50,0,60,30",
  ",Motor,team,,,,,,,",
  ",Home,team,,,,,,,",
]

// It's what those lines hold.
// Q1 has the figures of "Three departments". In Q2, Personnel serves no selling team.
pub fn two_quarters() -> Year {
  books = Books {
    periods: [
      quarter("Q1", [600, 240, 360], [0, 20, 10, 50, 20, 40, 0, 10, 10, 40, 50, 10, 0, 10, 30]),
      quarter("Q2", [900, 300, 300], [0, 40, 20, 20, 20, 50, 0, 10, 0, 0, 10, 50, 0, 60, 30]),
    ],
  }

  Year(books, Order.ranked([0, 1, 2])) catch _ { panic("the order works") }
}

// The costs are in thousands of dollars, and the usage has five items for each department.
fn quarter(take name: Name, costs: [Int], usage: [Int]) -> Period {
  names: List<Name> = ["Technology", "Personnel", "Buildings"]
  measures: List<Name> = ["tickets", "employees", "rooms"]
  departments = List.filled_by(3, at => Department {
    ..department(names[at], Amount(costs[at] * 1000_00), usage[at * 5..at * 5 + 5]),
    measure: measures[at],
  })

  Period { name, company: Company { departments, teams: ["Motor", "Home"] } }
}

// Two periods that allow every order, with all of the departments in one column.
pub const half_year_lines: List<Text> = [
  "Period,Department,Column,Cost,Measure,Technology,Personnel,Buildings,Motor,Home",
  "H1,Technology,1,600000,tickets,0,20,10,50,20",
  "H1,Personnel,1,240000,employees,40,0,10,10,40",
  "H1,Buildings,1,360000,rooms,50,10,0,10,30",
  "H2,Technology,1,200000,tickets,0,40,20,20,20",
  "H2,Personnel,1,300000,employees,50,0,10,30,20",
  "H2,Buildings,1,500000,rooms,10,30,0,40,20",
  ",Motor,team,,,,,,,",
  ",Home,team,,,,,,,",
]

// On each of these boards no single move comes closer, though another order is much closer.
pub const seven_lines: List<Text> = [
  "Department,Column,Cost,Measure,Technology,Personnel,Buildings,Legal,Security,Finance,Audit,Motor,Home,Life,Commercial",
  "Technology,7,900000,hours,0,10,0,80,40,30,30,80,90,90,80",
  "Personnel,3,2000000,hours,60,0,20,30,20,60,0,20,30,10,50",
  "Buildings,2,1900000,hours,0,40,0,80,60,60,60,80,30,60,20",
  "Legal,1,600000,hours,0,20,80,0,30,40,60,50,70,90,70",
  "Security,6,1300000,hours,50,60,30,50,0,0,40,30,60,90,20",
  "Finance,4,2100000,hours,30,40,40,10,10,0,80,80,20,60,20",
  "Audit,5,1700000,hours,60,20,0,40,60,60,0,20,10,10,70",
]

pub const eight_lines: List<Text> = [
  "Department,Column,Cost,Measure,Technology,Personnel,Buildings,Legal,Security,Finance,Audit,Post,Motor,Home,Life,Commercial",
  "Technology,3,2900000,hours,0,40,40,30,0,20,60,60,90,60,90,80",
  "Personnel,6,2900000,hours,40,0,0,0,50,80,50,60,70,90,30,90",
  "Buildings,4,300000,hours,20,30,0,30,0,20,50,20,30,90,90,60",
  "Legal,6,400000,hours,20,80,60,0,50,50,50,80,30,70,80,90",
  "Security,1,400000,hours,30,80,40,80,0,50,80,80,60,90,80,80",
  "Finance,2,1300000,hours,30,50,20,40,80,0,40,40,90,90,90,90",
  "Audit,5,2800000,hours,60,40,30,80,50,10,0,50,10,40,20,10",
  "Post,6,700000,hours,0,40,30,10,20,40,30,0,40,10,70,10",
]

// Generated figures for four departments and three teams. A none is a zero, so those are common.
pub data Drawn { costs: [Amount?; 4], usage: [Amount?; 28], ranks: [u8; 4] }

pub fn Drawn.company(self) -> Company {
  departments = List.filled_by(4, at => Department {
    name: "Department {at}",
    cost: @costs[at] else 0,
    measure: "units",
    usage: List<Amount>.filled_by(7, user => if user == at {
      0
    } else {
      @usage[at * 7 + user] else 0
    }),
  })

  Company { departments, teams: ["Home", "Life", "Motor"] }
}

pub fn Drawn.order(self) -> Order { Order.ranked(@ranks.map(rank => Int(rank % 4))) }

// Every department has the largest cost, and serves everyone else unevenly.
pub fn busy_company(departments: Size, teams: Size) -> Company {
  Company {
    departments: List.filled_by(departments, at => {
      usage = List.filled_by(departments + teams, user => {
        if user == at { 0 } else { (at * 37 + 11) * (user * user + 5) % 997 + 1 }
      })

      department("Department {at + 1}", max_amount, usage)
    }),
    teams: List<Name>.filled_by(teams, at => "Team {at + 1}"),
  }
}

// A board of any size, whose order works. Each department serves the next in a line, and on a
// sparse board few others, so its work may pass through all of them before it reaches a team. Up to
// two at the head of the line are idle: they cost nothing, and serve at most each other.
pub fn random_board(seed: u64, count: Size) -> Board {
  var rng = random.new(seed)
  teams = List<Name>.filled_by(rng.below(max_teams) + 1, at => "Team {at + 1}")
  percent_used = [0, 10, 50, 100][rng.below(4)]
  limits = [9, 10_000, max_amount][..rng.below(3) + 1]
  idle = [0, 0, 1, 2][rng.below(4)]
  var line = List<Size>.filled_by(count, at => at)
  rng.shuffle(edit line)

  var departments = List<Department>(), ranks = List<Int>()
  for at in 0..count {
    turn = line.find(at) else panic("everyone is in the line")
    next = line.get(turn + 1) else count
    var usage = List<Amount>()
    for user in 0..count + teams.size {
      may_use = user != at and (turn >= idle or line[..min(idle, count)].has(user))
      is_user = may_use and (user == next or rng.below(100) < percent_used)
      usage.push(if is_user { Amount(rng.below(limits[rng.below(limits.size)]) + 1) } else { 0 })
    }

    cost = if turn < idle { 0 } else { rng.below(limits[rng.below(limits.size)] + 1) }
    departments.push(Department { name: "Department {at + 1}", cost, measure: "units", usage })
    ranks.push(turn)
  }

  Board(Company { departments, teams }, Order.ranked(ranks)) catch _ { panic("the line works") }
}

// A board that's as `random_board` makes it, and then more periods. Each has other figures, and
// drops some usage, so that it may refuse orders that the rest allow.
pub fn random_year(seed: u64, count: Size, periods: Size) -> Year {
  var rng = random.new(seed +% 1)
  board = random_board(seed, count)
  var all: List<Period> = [Period { name: "P1", company: board.company }]
  while all.size < periods {
    var departments = board.company.departments
    for edit department in departments {
      department.cost = Amount(rng.below(department.cost + 1))
      for edit units in department.usage {
        if units > 0 {
          units = if rng.below(8) == 0 { 0 } else { Amount(rng.below(units) + 1) }
        }
      }
    }

    company = Company { ..board.company, departments }
    _ = Board(copy company, board.order) catch _ { continue }
    all.push(Period { name: "P{all.size + 1}", company })
  }

  Year(Books { periods: all }, board.order) catch _ { panic("each period works") }
}
