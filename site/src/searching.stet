// What's known of all the orders, for the figures of all periods.
import tasks
import worker
import widgets/toasts
import ./notices { show_error }
import ./rules/full_search
import ./rules/search { Survey, max_surveyed, suggest, survey }
import ./rules/year { Year }
import ./state

// Four departments have 75 orders, which are quick to try even in twelve periods.
const max_quick = 4

// What's suggested in place of one year, if no survey says.
data Climb { from: Year, better: Year? }

pub type Advice = ready(Year?) | working | failed

var found: Survey? = none
var climbed: Climb? = none
var has_failed = false
pub var percent_done = 0

// Otherwise the work is left to a worker, so that it doesn't hold up the charges.
live is_quick = not state.books.has_several() or state.books.department_count() <= max_quick

// Whether every order is tried only when the analyst asks.
pub live is_large = state.books.department_count() > max_surveyed

// New figures may be drawn before `forget_on_change` has run, so what was found is checked here.
pub live surveyed = if @found is some(found) and found.covers(state.books, state.mutual.finals) {
  found
} else if @is_quick {
  survey(state.books, state.mutual.finals)
} else {
  none
}

pub live advice: Advice = if @is_quick or @surveyed is not none {
  :ready(suggest(state.current, state.mutual.finals, @surveyed))
} else if @climbed is some(climb) and climb.from == state.current {
  :ready(climb.better)
} else if @has_failed {
  :failed
} else {
  :working
}

pub fn try_again() { @has_failed = false }

// This is none if the worker can't be fetched, or its Wasm can't, which is a panic.
fn aside<R: Owned + Copy>(work: pure fn() -> R uses nothing) -> R? {
  await tasks.isolated(() => await worker.run(work)) catch _ { none }
}

task survey_aside {
  run while @advice is :working and not @is_large
  restart on state.books

  (books, target) = (state.books, state.mutual.finals)
  @found = await aside(() => full_search.survey_of(books, target))
  @has_failed = @found is none
}

task climb_aside {
  run while @advice is :working and @is_large
  restart on state.current

  (from, target) = (state.current, state.mutual.finals)
  @climbed = await aside(() => Climb { better: full_search.climb_from(from, target), from })
  @has_failed = @climbed is none
}

// This is none if the worker can't be fetched, and panics if its Wasm can't.
fn survey_in_steps() -> Survey? {
  (books, target) = (state.books, state.mutual.finals)
  var kept = try await worker.keep(() => Survey(books, target))
  while @percent_done < 100 {
    @percent_done = await kept.run((edit it) => full_search.advance(edit it))
  }

  await kept.run((edit it) => copy it)
}

pub action try_every_order() {
  skip if running

  @percent_done = 0
  @found = await tasks.isolated(() => await survey_in_steps()) catch _ { none }
  if @found is none {
    show_error("The search couldn't be loaded. Check your connection.")
  } else {
    toasts.show("Every order has been tried.", kind: :success)
  }
}

// A move leaves the books as they were. Every other change comes here, wherever it was made.
task forget_on_change {
  restart on state.books

  try_every_order.stop()
  @found = none
  @has_failed = false
}
