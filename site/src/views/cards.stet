// The cards on the board.
import ../rules/amounts { dollars, figure, percent }
import ../rules/board { Board }
import ../rules/workings { effect }
import ../state

pub view DepartmentCard(board: Board, department: Size) {
  facts = board.company.departments.get(department) else return
  passed_on = dollars(board.passed_on(department))
  work = facts.usage.sum()
  uncharged = board.uncharged(department)

  <article class="department tone-{department}">
    <h2>{facts.name}</h2>
    <dl>
      <div><dt>"Own"</dt><dd>{figure(facts.cost)}</dd></div>
      <div><dt>"Gets"</dt><dd>{figure(board.charges.received_by(department))}</dd></div>
      <div class="passes">
        <dt>"Passes on"</dt>
        <dd class.long={passed_on.size > 14}>{passed_on}</dd>
      </div>
    </dl>
    <p class="uncharged">
      if work == 0 {
        "Has no users yet"
      } else if uncharged == 0 {
        "Can charge for all of its work"
      } else {
        "Can't charge for {percent(uncharged, work)} of its work"
      }
    </p>
  </article>
}

pub view TeamCards(board: Board) {
  live differences =
    List.filled_by(board.finals.size, team => board.finals[team] - state.mutual.finals[team])

  // A full bar is a twentieth of all costs, or more if it has to be. So a better order looks
  // better.
  live full_bar =
    max(@differences.map(it => it.abs()).max() else 0, board.company.total_cost() / 20 + 1)

  <div class="teams">
    <p class="lane-title">"Selling teams" <span>"against full mutual service"</span></p>
    <ul aria-label="Selling teams">
      for team, name in board.company.teams key name {
        <TeamCard
          name={name}
          final={board.finals[team]}
          difference={@differences[team]}
          full_bar={@full_bar}
        />
      }
    </ul>
    <p class="balance">
      <span>"Original costs " <b>{dollars(board.company.total_cost())}</b></span>
      <span>"Final charges " <b>{dollars(board.finals.sum())}</b></span>
    </p>
  </div>
}

view TeamCard(name: Str, final: Int, difference: Int, full_bar: Int) {
  <li class="team" class.gains={difference < 0} class.loses={difference > 0}>
    <h2>{name}</h2>
    <b class="final">{dollars(final)}</b>
    <span class="seesaw" aria-hidden="true">
      <span style.width="{difference.abs() * 50 / full_bar}%"></span>
    </span>
    <span class="effect">{effect(difference)}</span>
  </li>
}
