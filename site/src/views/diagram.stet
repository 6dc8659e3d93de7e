// The drawing of every charge. The part of each that belongs to the followed routes is lit.
// Whatever can be clicked here is also in the Follow list, for the keyboard.
import icons { Icon }
import ../rules/amounts { dollars }
import ../rules/company { Company }
import ../rules/direction { set_apart }
import ../rules/flow { Bar, bar_width, lay_out }
import ../rules/routes { Route, Subject, amount_involving }
import ../rules/year { Year }

// A charge of one cent still gets a line that can be seen.
const hairline = 0.6
const longest_label = 16

pub view Diagram(year: Year, followed: [Route], on.pick: Subject) {
  live layout = lay_out(year)

  <p class="scroll-hint">
    <Icon name={icons.move_horizontal}/>"Scroll the drawing sideways to see it all."
  </p>
  <div class="diagram">
    <svg
      viewBox="0 0 {flow.width} {@layout.height}"
      role="img"
      aria-label="The charges, as ribbons from each department to its users"
    >
      for ribbon in @layout.ribbons key (ribbon.from, ribbon.to) {
        charge = Subject.charge(ribbon.from, ribbon.to)
        lit = amount_involving(followed, charge)
        <g
          class="ribbon tone-{ribbon.from} to-{ribbon.to}"
          role="presentation"
          on.click={on.pick(charge)}
        >
          <title>"{charge.label(year.books.roster())}: {dollars(ribbon.amount)}"</title>
          <path
            class="whole"
            d={ribbon.outline(max(F64(ribbon.amount) * @layout.scale, hairline))}
          />
          if lit > 0 {
            <path class="lit" d={ribbon.outline(max(F64(lit) * @layout.scale, hairline))}/>
          }
        </g>
      }
      for bar in @layout.bars key bar.party {
        <LabeledBar roster={year.books.roster()} bar={bar} on.pick={on.pick(:party(bar.party))}/>
      }
    </svg>
  </div>
}

view LabeledBar(roster: Company, bar: Bar, on.pick) {
  is_team = roster.is_team(bar.party)
  x = if is_team { bar.x + bar_width + 8.0 } else { bar.x - 8.0 }

  // A department's ribbons arrive at its top, so its label keeps to the bottom.
  y = if is_team {
    bar.y + bar.height / 2.0
  } else {
    bar.y + max(bar.height - 16.0, bar.height / 2.0)
  }

  <g class="bar tone-{bar.party}" class.selling={is_team} role="presentation" on.click={on.pick()}>
    <rect x={bar.x} y={bar.y} width={bar_width} height={max(bar.height, 2.0)} rx="2"/>
    <text class="name" x={x} y={y - 2.0}>{set_apart(shortened(roster.name_of(bar.party)))}</text>
    <text x={x} y={y + 13.0}>{dollars(bar.amount)}</text>
  </g>
}

fn shortened(name: Str) -> Text {
  if name.char_count() <= longest_label { name } else { "{name.first_chars(longest_label - 1)}…" }
}
