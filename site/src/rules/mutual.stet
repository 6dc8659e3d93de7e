// What the teams would pay over some periods, with mutual service counted fully in each.
import ./books { Books }
import ./reciprocal { Reciprocal, reciprocal }

// `finals` has each selling team's total.
pub type Mutual { pub readonly periods: List<Reciprocal>, pub readonly finals: List<Int> }
  claim every period in @periods { period.finals.size == @finals.size }
  claim every team, total in @finals { total == @periods.sum(period => period.finals[team]) }

// The books have to have an order that works, as a Year's do.
pub fn Mutual.new(books: Books) -> Mutual {
  claim result.periods == books.periods.map(period => reciprocal(period.company))

  periods = books.periods.map(period => reciprocal(period.company))
  finals = List.filled_by(books.roster().teams.size, team => periods.sum(it => it.finals[team]))
  Mutual { periods, finals }
}

pub fn Mutual.only(self, period: Size) -> Mutual {
  claim result.periods == [@periods[period]]

  Mutual { periods: [@periods[period]], finals: @periods[period].finals }
}
