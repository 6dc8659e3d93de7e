// Which periods the page shows. This isn't part of the board, so it's neither saved nor undone.
import ./rules/books { Choice }
import ./rules/year { Year }
import ./state

var chosen: Choice? = none

// This is none under "All periods", which only a board that has several can show.
pub live period: Size? = if state.books.has_several() {
  @chosen?.position_in(state.books)
} else {
  0
}

pub live year = part_of(state.current)
pub live mutual = if @period is some(at) { state.mutual.only(at) } else { state.mutual }

pub fn part_of(whole: Year) -> Year {
  if @period is some(at) { whole.only(at) } else { whole }
}

pub fn choose(period: Size?) { @chosen = period.map(at => Choice(state.books, at)) }
