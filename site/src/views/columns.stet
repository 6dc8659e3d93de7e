// The board: ranked columns of departments to drag, with the selling teams at the right.
import icons { Icon }
import extra/sortable
import ../notices { show_error }
import ../rules/amounts { dollars }
import ../rules/search { gap }
import ../rules/year { StrandedIn, Year }
import ../showing
import ../state
import ./cards { DepartmentCard, TeamCards }
import ./more_columns { MoreColumns }

// A card is known by its name, since positions can change during a drag, as they do at an Undo.
data Card { name: Text, department: Size }

type Outcome = allowed(Year) | refused(StrandedIn)

// The board has a lane for each place: the columns, and the empty gaps on either side of them.
fn lanes_of(year: Year) -> List<List<Card>> {
  year.order.places().map(place => {
    :within(column) = place else return List<Card>()
    year.order.departments_in(column)
      .map(at => Card { name: year.books.roster().name_of(at), department: at })
  })
}

fn outcome_of(year: Year, name: Str, lane: Size) -> Outcome? {
  department = try year.books.roster().departments.find_where(it => it.name == name)
  place = try year.order.places().get(lane)
  moved = year.moved(department, place) catch stranded { return :refused(stranded) }
  :allowed(moved)
}

fn drop_card(move: sortable.Move<Text>) {
  match outcome_of(state.current, move.id, move.to.list) else return {
    :allowed(moved) => state.adopt(moved)
    :refused(stranded) => show_error("Move refused. {stranded.reason()}")
  }
}

// The children go under the columns.
pub view OrderBoard(children: view()) {
  live column_count = state.current.order.column_count()
  live lanes = lanes_of(state.current)
  live dragging =
    sortable.board(@lanes, card => card.name, card => card.name, on.move: drop_card(value))
  live held = @dragging.planned?.id
  live outcome = if @dragging.planned is some(move) {
    outcome_of(state.current, move.id, move.to.list)
  } else {
    none
  }

  // While a card is held, the figures are those that dropping it would give.
  live shown = if @outcome is some(:allowed(moved)) { showing.part_of(moved) } else { showing.year }

  <section
    class="board"
    aria-label="Board"
    class.holding={@outcome is not none}
    class.refusing={@outcome is some(:refused(_))}
  >
    <div class="ranks" style.--columns={@column_count}>
      <MoreColumns count={@column_count}/>
      <div class="lanes">
        for index, place in state.current.order.places() key index {
          (heading, label) = match place {
            :within(column) => ("Column {column + 1} of {@column_count}", "Column {column + 1}")
            :before(0) => ("+", "A new first column")
            :before(column) => ("+", "A new column after column {column}")
          }

          is_barred =
            @held is some(name) and outcome_of(state.current, name, index) is some(:refused(_))
          <div
            class={if place is :within(_) { "lane rank" } else { "lane between" }}
            class.barred={is_barred}
          >
            <p class="lane-title" aria-hidden="true">{heading}</p>
            <sortable.Column board={@dragging} index={index} label={label}>
              view row(card) {
                <DepartmentCard year={@shown} department={card.department}/>
              }
            </sortable.Column>
          </div>
        }
      </div>
      <Hint outcome={@outcome}/>
      children()
    </div>
    <TeamCards year={@shown}/>
  </section>
}

view Hint(outcome: Outcome?) {
  <p class="hint" aria-live="polite">
    match outcome {
      none => {
        <Icon name={icons.move}/>
        "Drag a department into a column, or between two columns to give it its own."
      }
      some(:allowed(moved)) => {
        <Icon name={icons.check}/>
        misplaced = gap(showing.part_of(moved).finals, showing.mutual.finals)
        "Dropped here, it leaves {dollars(misplaced)} on the wrong teams."
      }
      some(:refused(stranded)) => {
        <Icon name={icons.ban}/>
        "Not here. {stranded.reason()}"
      }
    }
  </p>
}
