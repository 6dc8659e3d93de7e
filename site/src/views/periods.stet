// The controls that choose, add and edit a period.
import icons { Icon }
import ../rules/books { all_periods, max_periods }
import ../showing
import ../state
import ./forms { open_form }

// The children go at the end of the row.
pub view PeriodBar(children: view()) {
  <div class="row periods">
    <PeriodChoice label="Showing"/>
    if showing.period is some(at) {
      <button class="ghost" on.click={open_form(:period(at))}>
        <Icon name={icons.pencil}/>"Edit period"
      </button>
    }
    <button
      class="ghost"
      disabled={state.books.periods.size == max_periods}
      on.click={open_form(:period(none))}
    >
      <Icon name={icons.plus}/>"Add a period"
    </button>
    children()
  </div>
}

pub view PeriodChoice(label: Str) {
  <label class="inline">
    {label}
    <select
      value={showing.period.map(at => "{at}") else "all"}
      on.change={showing.choose(value.to_int().map(at => Size(at)))}
    >
      if state.books.has_several() { <option value="all">{all_periods}</option> }
      for at, period in state.books.periods key at {
        <option value="{at}">{period.shown_name()}</option>
      }
    </select>
  </label>
}
