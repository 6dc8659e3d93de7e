// What's known of all the orders, for the figures that are showing.
import worker
import widgets/toasts
import ./rules/full_search
import ./rules/search { Survey, survey }
import ./state

var found: Survey? = none
pub var percent_done = 0

// New figures may be drawn before `forget_on_change` has run, so what was found is checked here.
pub live surveyed = if @found is some(found) and found.covers(state.books, state.mutual.finals) {
  found
} else {
  survey(state.books, state.mutual.finals)
}

pub action try_every_order() {
  skip if running

  @percent_done = 0
  (books, target) = (state.books, state.mutual.finals)
  var kept = await worker.keep(() => Survey(books, target)) else {
    toasts.show("The search couldn't be loaded. Check your connection.", kind: :error, duration: 8s)
    return
  }

  while @percent_done < 100 {
    @percent_done = await kept.run((edit it) => full_search.advance(edit it))
  }

  @found = await kept.run((edit it) => copy it)
  toasts.show("Every order has been tried.", kind: :success)
}

// A move leaves the books as they were. Every other change comes here, wherever it was made.
task forget_on_change {
  restart on state.books

  try_every_order.stop()
  @found = none
}
