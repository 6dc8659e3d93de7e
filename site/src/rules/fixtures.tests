import ./amounts { Amount }
import ./company { Company, Department, Name }

// The cost is in cents, and the usage in whole units.
pub fn department(take name: Name, cost: Amount, usage: [Int]) -> Department {
  Department { name, cost, measure: "units", usage: usage.map(units => Amount(units * 100)) }
}

// Small enough to work out by hand. The parties are Building, Technology, Home and Motor.
pub fn small_company() -> Company {
  Company {
    departments: [
      department("Building", 600_00, [0, 2, 3, 5]),
      department("Technology", 116_00, [1, 0, 8, 1]),
    ],
    teams: ["Home", "Motor"],
  }
}
