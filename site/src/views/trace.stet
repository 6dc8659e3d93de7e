// Follows a department, a team or one charge along its routes to the selling teams.
import fields
import extra/data_table
import ../rules/amounts { dollars, percent }
import ../rules/routes { Route, Subject, amount_involving, subjects, summed_routes }
import ../showing
import ../state
import ./diagram { Diagram }
import ./parts { PartyChip }

pub view Trace() {
  // The choice is kept as its label, so that it stays with the same parties when others are
  // removed.
  var chosen = ""
  live choices = subjects(showing.year)
  live position: Int = @choices.find_where(it => it.label(state.roster) == @chosen) else 0
  live routes = summed_routes(showing.year)
  live followed = @routes.filter(route => route.involves(@choices[@position]))

  fn follow(subject: Subject) { @chosen = subject.label(state.roster) }

  <div class="panel-top">
    <p class="muted">
      "Click a ribbon, a department or a team to follow its money, and again to let go."
    </p>
    <label class="inline">
      "Follow"
      <select value={@position} on.change={follow(@choices[value])}>
        for at, choice in @choices key at {
          <option value="{at}">{choice.label(state.roster)}</option>
        }
      </select>
    </label>
  </div>
  <div class="drawing">
    <Diagram
      key={state.roster.names()}
      year={showing.year}
      followed={@followed}
      on.pick={follow(if value == @choices[@position] { :everything } else { value })}
    />
  </div>
  <div class="traced">
    <Payers followed={@followed}/>
    <RouteTable key={@position} followed={@followed}/>
  </div>
}

view Payers(followed: [Route]) {
  total = amount_involving(followed, :everything)

  <div class="payers">
    <h3>"Who pays this {dollars(total)}"</h3>
    <ul class="list">
      for team in state.roster.team_parties() {
        amount = amount_involving(followed, :party(team))
        if amount == 0 { continue }
        <li>
          <span>
            {state.roster.shown_name(team)} " "
            <small class="muted">{percent(amount, total)}</small>
          </span>
          " "
          <b>{dollars(amount)}</b>
        </li>
      }
    </ul>
  </div>
}

data RouteRow { stops: List<Size>, amount: Int }
RouteRow is fields.Fields

view RouteTable(followed: [Route]) {
  var query = data_table.Query { page_size: 10 }
  live rows = followed.map(route => RouteRow { stops: route.stops, amount: route.amount })
  live columns = [
    data_table.column("route", "Route", has_data: false),
    data_table.column("amount", "Amount"),
  ]
  live table = data_table.table(
    @rows,
    row => row.stops.map(stop => "{stop}").join("-"),
    @columns,
    @query,
    default_sort: "-amount",
    on.query: @query = value,
  )

  <div class="routes">
    <data_table.Table table={@table} label="Routes" empty="No money passes this way." cards={false}>
      view cell(row, field) {
        if field == "amount" {
          {dollars(row.amount)}
        } else {
          for at, stop in row.stops key at {
            if at > 0 { " → " }
            <PartyChip roster={state.roster} party={stop}/>
          }
        }
      }
    </data_table.Table>
    <data_table.Footer table={@table}/>
  </div>
}
