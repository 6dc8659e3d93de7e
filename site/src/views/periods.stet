// The controls that choose a period.
import ../rules/books { all_periods }
import ../showing
import ../state

pub view PeriodBar() {
  <div class="row periods"><PeriodChoice label="Showing"/></div>
}

pub view PeriodChoice(label: Str) {
  <label class="inline">
    {label}
    <select
      value={showing.period.map(at => "{at}") else "all"}
      on.change={showing.choose(value.to_int().map(at => Size(at)))}
    >
      if state.books.has_several() { <option value="all">{all_periods}</option> }
      for at, name in state.books.names() key at { <option value="{at}">{name}</option> }
    </select>
  </label>
}
