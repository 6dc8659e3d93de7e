import ../rules/workings { comparison, full_cost_equation, schedule }
import ../state
import ./parts { PartyChip }
import ./report { ReportTable }

pub view Comparison() {
  <ReportTable report={comparison(state.current.boards[0], state.mutual.periods[0])}/>
  <ReportTable report={schedule(state.current.boards[0])}/>
  <div class="report">
    <h3>"Mutual service, counted fully"</h3>
    <p class="muted">
      "Here there's no order. A department's full cost is its own cost plus its share of the others' "
      "full costs, and each selling team pays for its usage of those. Money is counted each time that "
      "it passes through a department, so the full costs can add up to more than was spent."
    </p>
    <ul class="equations">
      for department in state.current.order.left_to_right() {
        <li>
          <PartyChip roster={state.roster} party={department}/>
          " = {full_cost_equation(state.current.boards[0], state.mutual.periods[0], department)}"
        </li>
      }
    </ul>
  </div>
}
