// Finds the suggestion and the rank, for the figures of all periods.
//
// A *survey* tries every order, and a *climb* makes single moves until none helps. `Method` says
// which of them a board gets unasked, and where it runs. Where that's a climb, the analyst can ask
// for a survey with `try_every_order`, which then takes its place.
import tasks
import worker
import widgets/toasts
import ./notices { show_error }
import ./rules/full_search
import ./rules/search { Survey, max_surveyed, suggest, survey }
import ./rules/year { Year }
import ./state

// Four departments have 75 orders, which are quick to try even in twelve periods.
const max_quick = 4

// A worker takes the searches that would hold up the charges on the page's own thread.
type Method = survey_on_page | survey_in_worker | climb_on_page | climb_in_worker

fn method_for(departments: Size, has_several_periods: Bool) -> Method {
  needs_worker = has_several_periods and departments > max_quick
  if departments <= max_surveyed {
    if needs_worker { :survey_in_worker } else { :survey_on_page }
  } else {
    if needs_worker { :climb_in_worker } else { :climb_on_page }
  }
}

// What a climb suggests in place of one year.
data Climb { from: Year, better: Year? }

// It's `failed` if a worker that was started unasked couldn't be loaded.
pub type Advice = ready(Year?) | working | failed

// The last answers from a worker, which may be of figures that have since changed.
var worker_survey: Survey? = none
var worker_climb: Climb? = none

// `try_every_order` doesn't set this. It shows a notice, and the climb's advice stands.
var has_advice_failed = false

// How far `try_every_order` has got.
pub var percent_done = 0

live method = method_for(state.books.department_count(), state.books.has_several())

pub live surveys_only_if_asked = @method is :climb_on_page | :climb_in_worker

// A finished survey of the open board's figures, wherever it was made. New figures may be drawn
// before `forget_on_change` has run, so a worker's is checked here.
pub live current_survey = if @worker_survey is some(done)
    and done.covers(state.books, state.mutual.finals) {
  done
} else if @method == :survey_on_page {
  survey(state.books, state.mutual.finals)
} else {
  none
}

// Without a survey, `suggest` climbs.
pub live advice: Advice = if @current_survey is not none or @method == :climb_on_page {
  :ready(suggest(state.current, state.mutual.finals, @current_survey))
} else if @worker_climb is some(climb) and climb.from == state.current {
  :ready(climb.better)
} else if @has_advice_failed {
  :failed
} else {
  :working
}

pub fn try_again() { @has_advice_failed = false }

// A job gives none if its worker's script can't be fetched, but panics if its Wasm can't. This
// gives none for both.
fn if_loaded<R: Owned + Copy>(job: fn() -> R?) -> R? {
  await tasks.isolated(() => await job()) catch _ { none }
}

task survey_in_worker {
  run while @method == :survey_in_worker and @advice is :working
  restart on state.books

  (books, target) = (state.books, state.mutual.finals)
  @worker_survey =
    await if_loaded(() => await worker.run(() => full_search.survey_of(books, target)))
  @has_advice_failed = @worker_survey is none
}

task climb_in_worker {
  run while @method == :climb_in_worker and @advice is :working
  restart on state.current

  (from, target) = (state.current, state.mutual.finals)
  @worker_climb = await if_loaded(() => {
    await worker.run(() => Climb { better: full_search.climb_from(from, target), from })
  })

  @has_advice_failed = @worker_climb is none
}

pub action try_every_order() {
  skip if running

  @percent_done = 0
  @worker_survey = await if_loaded(() => await survey_in_steps())
  if @worker_survey is none {
    show_error("The search couldn't be loaded. Check your connection.")
  } else {
    toasts.show("Every order has been tried.", kind: :success)
  }
}

// It goes a step at a time, so that it can show its progress and be stopped.
fn survey_in_steps() -> Survey? {
  (books, target) = (state.books, state.mutual.finals)
  var kept = try await worker.keep(() => Survey(books, target))
  while @percent_done < 100 {
    @percent_done = await kept.run((edit it) => full_search.advance(edit it))
  }

  await kept.run((edit it) => copy it)
}

// A move leaves the books as they were. Every other change comes here, wherever it was made.
task forget_on_change {
  restart on state.books

  try_every_order.stop()
  @worker_survey = none
  @has_advice_failed = false
}
