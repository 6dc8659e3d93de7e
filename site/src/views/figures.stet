// The table in which costs and usage are entered.
import fields
import icons { Icon }
import extra/data_table
import ../notices { show_error }
import ../rules/amounts { figure }
import ../rules/company { Company, max_departments, max_teams }
import ../rules/edits { usage_text, with_cost, with_usage }
import ../rules/entries { Refusal }
import ../rules/workings { own_costs }
import ../rules/year { Year }
import ../showing
import ../state
import ./forms { edit_party, open_form }
import ./parts { AskBeforeLeaving }
import ./periods { PeriodChoice }
import ./report { ReportTable }

// The first row has the costs, and no user.
data FigureRow { name: Text, shown_name: Text, user: Size? }
FigureRow is fields.Fields

fn rows_of(company: Company) -> List<FigureRow> {
  var rows: List<FigureRow> = [FigureRow { name: "", shown_name: "", user: none }]
  for user, name in company.names() {
    rows.push(FigureRow { name, shown_name: company.shown_name(user), user })
  }

  rows
}

// A department's column has its position for a field name.
fn columns_of(company: Company) -> List<data_table.Column> {
  var columns: List<data_table.Column> = [
    data_table.column("name", "Cost and users", sortable: false),
  ]
  for at in 0..company.departments.size {
    columns.push(data_table.column("{at}", company.shown_name(at), numeric: true, has_data: false))
  }

  columns
}

fn save_entry(change: fn(Year) -> Year fails Refusal) {
  _ = state.adopt(change(state.current)) catch refusal {
    show_error("Not changed. {refusal.reason}")
  }
}

pub view Figures() {
  <div class="panel-top">
    if state.books.has_several() { <PeriodChoice label="Figures for"/> }
    if showing.period is some(period) {
      <p class="muted">
        "Each column has a department's own cost, and then how much of its work each user takes."
      </p>
      <AddButtons period={period}/>
    } else {
      <p class="muted">"Choose a period to enter its costs and usage, or to add or edit anyone."</p>
    }
  </div>
  if showing.period is some(period) {
    // If another tab takes this period away, what's half typed mustn't land in the next.
    <FigureTable key={state.books.periods[period].name} period={period}/>
  } else {
    <ReportTable report={own_costs(state.current)}/>
  }
}

view FigureTable(period: Size) {
  // A figure isn't saved until it's entered.
  var is_typing = false
  live rows = rows_of(state.roster)
  live columns = columns_of(state.roster)
  live table = data_table.table(@rows, row => row.name, @columns)

  if state.roster.party_count() == 0 { return }
  if @is_typing { <AskBeforeLeaving/> }
  <data_table.Table
    table={@table}
    label="Figures"
    class="figures pin-first"
    cards={false}
    on.input={@is_typing = true}
    on.change={@is_typing = false}
    on.focusout={@is_typing = false}
  >
    view cell(row, field) {
      if field.to_int() is some(department) {
        <FigureField period={period} department={Size(department)} row={row}/>
      } else if row.user is some(user) {
        <button
          class="ghost small"
          aria-label="Edit {row.name}"
          on.click={edit_party(period, user)}
        >
          {row.shown_name} <Icon name={icons.pencil}/>
        </button>
      } else {
        <b>"Own cost"</b>
      }
    }
  </data_table.Table>
}

view FigureField(period: Size, department: Size, row: FigureRow) {
  facts = state.books.periods.get(period)?.company.departments.get(department) else return

  match row.user {
    none => <span class="input cost tone-{department}">
      "$"
      <input
        inputmode="decimal"
        aria-label="Cost of {facts.name}"
        value={figure(facts.cost)}
        on.change={save_entry(year => with_cost(year, period, department, value))}
      />
    </span>
    some(user) if user != department => <span class="input">
      <input
        inputmode="decimal"
        placeholder="0"
        aria-label="Usage of {facts.name} by {row.name}"
        value={usage_text(facts.usage.get(user) else 0)}
        on.change={save_entry(year => with_usage(year, period, department, user, value))}
      />
      <small dir="auto">{facts.shown_measure()}</small>
    </span>
    else => <span class="muted">"itself"</span>
  }
}

view AddButtons(period: Size) {
  <div class="row">
    <button
      disabled={state.roster.teams.size == max_teams}
      on.click={open_form(:team(period, none))}
    >
      <Icon name={icons.plus}/>"Add a selling team"
    </button>
    <button
      disabled={state.roster.departments.size == max_departments}
      on.click={open_form(:department(period, none))}
    >
      <Icon name={icons.plus}/>"Add a department"
    </button>
  </div>
}
