// The statements, as they'll look on paper.
import icons { Icon }
import ../rules/amounts { dollars }
import ../rules/statements { Statement, coverage, statements }
import ../showing
import ../state
import ./parts { OrderChips }
import ./report { ReportTable }

pub view Printout() {
  live all = statements(showing.year, showing.mutual)

  // The choice is kept as its label, since a move puts the departments' statements in a new order.
  var chosen = ""
  live picked = @all.first_where(statement => label_of(statement) == @chosen)

  <div class="panel-top">
    <label class="inline">
      "Show"
      <select value={if @picked is none { "" } else { @chosen }} on.change={@chosen = value}>
        <option value="">"All {@all.size} statements"</option>
        for label in @all.map(label_of) { <option value={label}>{label}</option> }
      </select>
    </label>
    <button on.click={Window.print()}><Icon name={icons.printer}/>"Print"</button>
  </div>
  <div class="statements">
    if @picked is some(statement) {
      <PrintedStatement statement={statement}/>
    } else {
      for at, statement in @all key at { <PrintedStatement statement={statement}/> }
    }
  </div>
}

fn label_of(statement: Statement) -> Text { "{statement.kind}: {statement.title}" }

view PrintedStatement(statement: Statement) {
  <article class="statement">
    <header>
      <hgroup><p>{statement.kind}</p><h2>{statement.title}</h2></hgroup>
      <b>{dollars(statement.amount)}</b>
    </header>
    <p class="coverage">{coverage(showing.year)}</p>
    for at, passage in statement.passages key at {
      match passage {
        :words(words) => <p class="words">{words}</p>
        :report(report) => <ReportTable report={report}/>
      }
    }
    <footer>"Costs were passed on in this order:" <OrderChips year={state.current}/></footer>
  </article>
}
