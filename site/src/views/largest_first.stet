// The button that puts the departments in the usual textbook order.
import icons { Icon }
import ../notices { show_error }
import ../state

pub view LargestFirst() {
  <button
    class="largest-first"
    disabled={state.current.stands_largest_first()}
    on.click={put_largest_first()}
  >
    <Icon name={icons.chart_no_axes_column_decreasing}/>"Largest first"
  </button>
}

// This goes by the whole year, whichever period is showing.
fn put_largest_first() {
  _ = state.adopt(state.current.largest_first()) catch stranded {
    show_error("Largest first refused. {stranded.reason()}")
  }
}
