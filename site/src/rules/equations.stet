// Solves simultaneous equations exactly. Floats would lose cents when departments do nearly all of
// their work for one another.
import big { Integer }

// Several fractions that have one denominator, which is positive.
pub data Fractions { numerators: List<Integer>, denominator: Integer }

// Each equation is its coefficients and then its right-hand side. This is Bareiss's elimination, in
// which every division is exact. It swaps no rows, so each leading minor has to be positive.
pub fn solve(equations: [List<Int>]) -> Fractions {
  var rows = equations.map(equation => equation.map(n => Integer.from_int(n)))
  var previous_pivot = Integer.from_int(1)
  for step in 0..rows.size {
    pivot_row = copy rows[step]
    for at in 0..rows.size {
      if at != step {
        rows[at] = eliminated(rows[at], pivot_row, step, previous_pivot)
      }
    }

    previous_pivot = pivot_row[step]
  }

  Fractions { numerators: rows.map(row => row[equations.size]), denominator: previous_pivot }
}

fn eliminated(row: [Integer], pivot_row: [Integer], step: Size, divisor: Integer) -> List<Integer> {
  List.filled_by(row.size, at => {
    crossed = row[at].mul(pivot_row[step]).sub(pivot_row[at].mul(row[step]))
    divide(crossed, divisor).quotient
  })
}

fn divide(numerator: Integer, denominator: Integer) -> big.Division {
  numerator.div_rem_floor(denominator) else panic("a denominator is positive")
}

// Rounds the fractions by the largest remainder method. `total` is their sum, rounded either way.
pub fn Fractions.rounded_to(self, total: Int) -> List<Int> {
  claim result.size == @numerators.size and result.sum() == total

  divisions = @numerators.map(numerator => divide(numerator, @denominator))
  var rounded = divisions.map(it => it.quotient.to_int() else panic("a part is at most the total"))
  var neediest = List<Size>.filled_by(divisions.size, at => at)
  neediest.sort_with((a, b) => divisions[a].remainder.compare(divisions[b].remainder) > 0)
  spare = total - rounded.sum()
  for at in neediest[..spare] { rounded[at] += 1 }

  rounded
}
