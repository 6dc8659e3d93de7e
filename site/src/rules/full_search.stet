// The searches that are too long for the page's own thread, which run as Wasm. As JavaScript, the
// largest board would take most of a minute for each period. Only a worker calls this, so the page
// doesn't wait to load it.
import ./books { Books }
import ./order { Order }
import ./search { Survey, Tally, is_tally_of, suggest, try_start }
import ./year { Year }

export fn try_start_as_wasm(books: Books, target: List<Int>, start: Order) -> Tally {
  require start.columns.size <= books.department_count()
  claim is_tally_of(result, books, target, start)

  try_start(books, target, start)
}

// Takes the next step, and returns the percentage that's done.
pub fn advance(edit survey: Survey) -> Int {
  survey.record(try_start_as_wasm(survey.books, survey.target, survey.next_start()))
  survey.percent_done()
}

pub fn survey_of(books: Books, target: [Int]) -> Survey {
  var survey = Survey(books, target)
  while not survey.is_finished() { _ = advance(edit survey) }

  survey
}

// A Year can't be passed to Wasm or back, so it's made again on each side.
export fn climb_as_wasm(books: Books, order: Order, target: List<Int>) -> Order? {
  require order.columns.size == books.department_count()
  claim Year(books, order) returns year and result == suggest(year, target, none)?.order

  year = Year(books, order) catch _ { panic("the order is a year's") }
  suggest(year, target, none)?.order
}

// The suggestion when there's no survey.
pub fn climb_from(year: Year, target: [Int]) -> Year? {
  claim result?.order == suggest(year, target, none)?.order
  claim if result is some(better) { better.books == year.books }

  // A year holds nothing that doesn't follow from its books and its order.
  prove every again: Year {
    if again.books == year.books and again.order == year.order { again == year }
  }

  order = try climb_as_wasm(year.books, year.order, target)
  Year(year.books, order) catch _ { panic("a suggested order is allowed") }
}
