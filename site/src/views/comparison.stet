import ../rules/workings { comparison, full_cost_equation, full_cost_text, schedule }
import ../showing
import ../state
import ./parts { PartyChip }
import ./report { ReportTable }

pub view Comparison() {
  <ReportTable report={comparison(showing.year, showing.mutual)}/>
  <ReportTable report={schedule(showing.year)}/>
  <div class="report">
    <h3>"Mutual service, counted fully"</h3>
    <p class="muted">
      "Here there's no order. A department's full cost is its own cost plus its share of the others' "
      "full costs, and each selling team pays for its usage of those. Money is counted each time that "
      "it passes through a department, so the full costs can add up to more than was spent."
    </p>
    <ul class="equations">
      for department in state.current.order.left_to_right() {
        <li>
          <PartyChip roster={state.roster} party={department}/>
          if showing.year.sole_board() is some(board) {
            " = {full_cost_equation(board, showing.mutual.periods[0], department)}"
          } else {
            " = {full_cost_text(showing.mutual.periods, department)} over all periods"
          }
        </li>
      }
    </ul>
  </div>
}
