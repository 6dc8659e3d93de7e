// Boards to start from. The figures are made up.
import ./amounts { Amount }
import ./board { Board }
import ./company { Company, Department, Name }
import ./order { Order }
import ./year { Year }

pub table Example | title: Str {
  five            | "Five departments"
  three           | "Three departments"
  empty           | "An empty board"
}

pub fn Example.year(self) -> Year { Year.of_board(@board()) }

pub fn Example.board(self) -> Board {
  (company, order) = match self {
    :five => (five_departments(), Order.ranked([1, 2, 3, 2, 0]))
    :three => (three_departments(), Order.ranked([0, 1, 2]))
    :empty => (Company { departments: [], teams: [] }, Order.ranked([]))
  }

  Board(company, order) catch _ { panic("each example's order works") }
}

fn five_departments() -> Company {
  Company {
    departments: [
      department("Technology", 4_820_000, "tickets", [
        0, 700, 350, 1900, 200, 6200, 2300, 900, 1200,
      ]),
      department("Personnel", 1_965_000, "employees", [142, 0, 24, 31, 12, 120, 74, 150, 46]),
      department("Buildings", 2_740_000, "sq ft", [
        21_000, 6200, 0, 3100, 900, 7500, 14_800, 9400, 4100,
      ]),
      department("Legal", 1_130_000, "hours", [450, 1100, 300, 0, 0, 600, 450, 1050, 4200]),
      // Security serves no selling team, so some moves of it are refused.
      department("Security", 615_000, "patrols", [2600, 0, 6100, 0, 0, 0, 0, 0, 0]),
    ],
    teams: ["Motor", "Home", "Life", "Commercial"],
  }
}

fn three_departments() -> Company {
  Company {
    departments: [
      department("Technology", 600_000, "tickets", [0, 20, 10, 50, 20]),
      department("Personnel", 240_000, "employees", [40, 0, 10, 10, 40]),
      department("Buildings", 360_000, "rooms", [50, 10, 0, 10, 30]),
    ],
    teams: ["Motor", "Home"],
  }
}

fn department(take name: Name, dollars: Int, take measure: Name, units: [Int]) -> Department {
  Department { name, cost: Amount(dollars * 100), measure, usage: units.map(n => Amount(n * 100)) }
}
