// Small views that several others use.
import router
import ../rules/company { Company }
import ../rules/year { Year }

// A department's name in its color, or a selling team's in gray.
pub view PartyChip(roster: Company, party: Size) {
  if party >= roster.party_count() { return }

  if roster.is_team(party) {
    <span class="party">{roster.shown_name(party)}</span>
  } else {
    <span class="party tone-{party}">{roster.shown_name(party)}</span>
  }
}

pub view OrderChips(year: Year) {
  <p class="chips">
    for column in 0..year.order.column_count() {
      if column > 0 { " → " }
      for at, department in year.order.departments_in(column) key department {
        if at > 0 { " + " }
        <PartyChip roster={year.books.roster()} party={department}/>
      }
    }
  </p>
}

// While this is drawn, the browser asks before a reload, and before the tab is closed.
pub view AskBeforeLeaving() {
  task ask {
    await router.ask_before_leaving("Leave, and lose your latest changes?")
  }
}
