// The steps of a survey of seven or eight departments, which run as Wasm. As JavaScript, the
// largest board would take most of a minute. Only a worker calls this, so the page doesn't wait to
// load it.
import ./books { Books }
import ./order { Order }
import ./search { Survey, Tally, is_tally_of, try_start }

export fn try_start_as_wasm(books: Books, target: List<Int>, start: Order) -> Tally {
  require start.columns.size <= books.department_count()
  claim is_tally_of(result, books, target, start)

  try_start(books, target, start)
}

// Takes the next step, and returns the percentage that's done.
pub fn advance(edit survey: Survey) -> Int {
  survey.record(try_start_as_wasm(survey.books, survey.target, survey.next_start()))
  survey.percent_done()
}
