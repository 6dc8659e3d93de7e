// Small views that several others use.
import router
import ../rules/board { Board }

// A department's name in its color, or a selling team's in gray.
pub view PartyChip(board: Board, party: Size) {
  if party >= board.company.party_count() { return }

  if board.company.is_team(party) {
    <span class="party">{board.company.name_of(party)}</span>
  } else {
    <span class="party tone-{party}">{board.company.name_of(party)}</span>
  }
}

pub view OrderChips(board: Board) {
  <p class="chips">
    for column in 0..board.order.column_count() {
      if column > 0 { " → " }
      for at, department in board.order.departments_in(column) key department {
        if at > 0 { " + " }
        <PartyChip board={board} party={department}/>
      }
    }
  </p>
}

// While this is drawn, the browser asks before a reload, and before the tab is closed.
pub view AskBeforeLeaving() {
  task ask {
    await router.ask_before_leaving("Leave, and lose your latest changes?")
  }
}
