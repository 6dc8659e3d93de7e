// The cards on the board.
import ../rules/amounts { dollars, figure, percent }
import ../rules/board { Board }
import ../rules/workings { effect }
import ../rules/year { Year }
import ../showing

// The narrowest column has room for the first of these amounts in its usual type, and for the
// second in the smaller type that board.css calls long. Anything longer is vast, and is smaller
// still.
const max_usual_length = "$99,999,999.99".size
const max_long_length = "$99,999,999,999.99".size

pub view DepartmentCard(year: Year, department: Size) {
  if department >= year.books.department_count() { return }

  passed_on = dollars(year.passed_on(department))

  <article class="department tone-{department}">
    <h2>{year.books.roster().shown_name(department)}</h2>
    <dl>
      <div><dt>"Own"</dt><dd>{figure(year.own_cost(department))}</dd></div>
      <div><dt>"Gets"</dt><dd>{figure(year.received_by(department))}</dd></div>
      <div class="passes">
        <dt>"Passes on"</dt>
        <dd
          class.long={passed_on.size > max_usual_length}
          class.vast={passed_on.size > max_long_length}
        >
          {passed_on}
        </dd>
      </div>
    </dl>
    if year.sole_board() is some(board) {
      <p class="uncharged">{uncharged_caption(board, department)}</p>
    }
  </article>
}

fn uncharged_caption(board: Board, department: Size) -> Text {
  (work, uncharged) =
    (board.company.departments[department].usage.sum(), board.uncharged(department))
  if work == 0 { return "Has no users yet" }
  if uncharged == 0 { return "Can charge for all of its work" }
  "Can't charge for {percent(uncharged, work)} of its work"
}

fn differences(year: Year) -> List<Int> {
  List.filled_by(year.finals.size, team => year.finals[team] - showing.mutual.finals[team])
}

fn largest_difference(year: Year) -> Int { differences(year).map(it => it.abs()).max() else 0 }

// While a card is held, the year is the one that dropping it would give.
pub view TeamCards(year: Year) {
  live by_team = differences(year)

  // A full bar is a twentieth of all costs, or more if it has to be. But it's less if the longest
  // bar would fill under two thirds. That goes by the order as it stands, so a better move looks
  // better.
  live full_bar = max(
    largest_difference(year),
    min(year.books.total_cost() / 20, largest_difference(showing.year) * 3 / 2),
  )

  <div class="teams">
    <p class="lane-title">"Selling teams" <span>"against full mutual service"</span></p>
    <ul aria-label="Selling teams">
      roster = year.books.roster()
      for team, name in roster.teams key name {
        <TeamCard
          title={roster.shown_name(roster.party_of_team(team))}
          final={year.finals[team]}
          difference={@by_team[team]}
          full_bar={@full_bar}
        />
      }
    </ul>
    <p class="balance">
      if @full_bar > 0 {
        <span class="muted scale">"A full bar is " <span>{dollars(@full_bar)}</span></span>
      }
      <span>"Original costs " <b>{dollars(year.books.total_cost())}</b></span>
      <span>"Final charges " <b>{dollars(year.finals.sum())}</b></span>
    </p>
  </div>
}

view TeamCard(title: Str, final: Int, difference: Int, full_bar: Int) {
  <li class="team" class.gains={difference < 0} class.loses={difference > 0}>
    <h2>{title}</h2>
    <b class="final">{dollars(final)}</b>
    <span class="seesaw" aria-hidden="true">
      <span style.width="{difference.abs() * 50 / max(full_bar, 1)}%"></span>
    </span>
    <span class="effect">{effect(difference)}</span>
  </li>
}
