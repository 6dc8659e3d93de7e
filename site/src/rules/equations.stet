// Solves simultaneous equations exactly. Floats would lose cents when departments do nearly all of
// their work for one another.
import big { Integer }
import ./reciprocal_laws { is_within_a_cent }

// Several fractions that have one denominator, which is positive.
pub data Fractions { numerators: List<Integer>, denominator: Integer }

// An equation is its coefficients, and then its right-hand side.
pub spec fn satisfies(answer: Fractions, equation: [Int]) -> Bool {
  count = answer.numerators.size
  equation.size == count + 1
    and range_list(0, count).sum(at => answer.numerators[at].value() * equation[at])
      == answer.denominator.value() * equation[count]
}

// The elimination isn't proved, so its answer is put back into the equations on every call.
pub fn solve(equations: [List<Int>]) -> Fractions {
  claim result.numerators.size == equations.size and result.denominator.value() > 0
  claim every equation in equations { satisfies(result, equation) }

  answer = eliminate(equations)
  is_right = answer.denominator.compare(Integer.from_int(0)) > 0
    and equations.all(equation => answer.fits(equation))
  if not is_right { panic("the elimination solves the equations") }
  answer
}

fn Fractions.fits(self, equation: [Int]) -> Bool {
  require equation.size == @numerators.size + 1
  claim result == satisfies(self, equation)

  (coefficients, right) = (equation[..@numerators.size], equation[@numerators.size])
  @times(coefficients).sum().compare(@denominator.mul_int(right)) == 0
}

// Multiplies each fraction by its own factor.
pub fn Fractions.times(self, factors: [Int]) -> Fractions {
  require factors.size == @numerators.size
  claim result.denominator == @denominator and result.numerators.size == factors.size
  claim every at, product in result.numerators {
    product.value() == @numerators[at].value() * factors[at]
  }

  Fractions {
    ..self,
    numerators: List.filled_by(factors.size, at => @numerators[at].mul_int(factors[at])),
  }
}

// The numerator of their sum.
pub fn Fractions.sum(self) -> Integer {
  claim result.value() == range_list(0, @numerators.size).sum(at => @numerators[at].value())

  var total = Integer.from_int(0)
  for numerator in @numerators { total = total.add(numerator) }

  total
}

// This is Bareiss's elimination, in which every division is exact. It swaps no rows, so each
// leading minor has to be positive.
fn eliminate(equations: [List<Int>]) -> Fractions {
  claim result.numerators.size == equations.size

  var rows = equations.map(equation => equation.map(n => Integer.from_int(n)))
  var previous_pivot = Integer.from_int(1)
  for step in 0..rows.size {
    pivot_row = copy rows[step]
    for at in 0..rows.size {
      if at != step {
        rows[at] = eliminated(rows[at], pivot_row, step, previous_pivot)
      }
    }

    previous_pivot = pivot_row[step]
  }

  Fractions { numerators: rows.map(row => row[equations.size]), denominator: previous_pivot }
}

fn eliminated(row: [Integer], pivot_row: [Integer], step: Size, divisor: Integer) -> List<Integer> {
  List.filled_by(row.size, at => {
    crossed = row[at].mul(pivot_row[step]).sub(pivot_row[at].mul(row[step]))
    divide(crossed, divisor).quotient
  })
}

fn divide(numerator: Integer, denominator: Integer) -> big.Division {
  numerator.div_rem_floor(denominator) else panic("a denominator is positive")
}

// Rounds the fractions by the largest remainder method. `total` is their sum, rounded either way.
pub fn Fractions.rounded_to(self, total: Int) -> List<Int> {
  claim result.size == @numerators.size and result.sum() == total
  claim if @denominator.value() > 0 {
    every at, part in result {
      is_within_a_cent(part, @numerators[at].value(), @denominator.value())
    }
  }

  divisions = @numerators.map(numerator => divide(numerator, @denominator))
  var rounded = divisions.map(it => it.quotient.to_int() else panic("a part is at most the total"))
  var neediest = List<Size>.filled_by(divisions.size, at => at)
  neediest.sort_with((a, b) => divisions[a].remainder.compare(divisions[b].remainder) > 0)
  spare = total - rounded.sum()
  for at in neediest[..spare] { rounded[at] += 1 }

  rounded
}
