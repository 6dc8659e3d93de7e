import ./amounts { max_amount }
import ./board { Board }
import ./fixtures { Drawn, chain_company, department, small_company }

test "two departments that serve each other" {
  // B = 600 + 0.1 T and T = 116 + 0.2 B, so B = 611.6 / 0.98 and T = 236 / 0.98.
  full = reciprocal(small_company())
  expect full.full_costs == [some(624_08), some(240_82)]
  expect full.finals == [379_88, 336_12]
  expect full.lines == [[187_23, 192_65], [312_04, 24_08]]
}

test "a chain of service is followed to its end" {
  expect reciprocal(chain_company()).finals == [60_00]
}

test "departments that work almost wholly for each other lose no cent" {
  departments = [
    department("A", max_amount, [0, 9_999_999_999, 1, 0]),
    department("B", 0, [9_999_999_999, 0, 0, 1]),
  ]

  // Home gets 1 / (2 - 1e-10) of the cost.
  full = reciprocal(Company { departments, teams: ["Home", "Motor"] })
  expect full.finals == [500_000_000_025, 499_999_999_975]
  expect full.full_costs[0] is none
}

test "departments that serve only each other aren't charged" {
  departments = [
    department("Post", 9_00, [0, 5, 0, 1]),
    department("A", 0, [0, 0, 1, 0]),
    department("B", 0, [0, 1, 0, 0]),
  ]

  expect reciprocal(Company { departments, teams: ["Home"] }).lines == [[9_00, 0, 0]]
}

test "any board's comparison adds up" (drawn: Drawn) {
  board = Board(drawn.company(), drawn.order()) catch _ { return }
  full = reciprocal(board.company)
  expect full.finals.sum() == board.company.total_cost()
  expect full.lines.map(lines => lines.sum()) == full.finals
  expect full.lines.all(lines => lines.all(line => line >= 0))
}

test "it agrees with passing costs around until they settle" (costs: [u32; 3], usage: [u8; 15]) {
  departments = List.filled_by(3, at => {
    units = List.filled_by(5, user => if user == at {
      0
    } else {
      Int(usage[at * 5 + user]) % 9 + user / 4
    })

    department("Department {at}", costs[at], units)
  })

  var held = List.filled_by(5, party => F64(costs.get(party) else 0))
  for _ in 0..600 {
    for at, giver in departments {
      amount = replace(edit held[at], 0.0)
      for user, units in giver.usage { held[user] += amount * F64(units) / F64(giver.usage.sum()) }
    }
  }

  for team, final in reciprocal(Company { departments, teams: ["Home", "Motor"] }).finals {
    expect (F64(final) - held[3 + team]).abs() < 0.501
  }
}
