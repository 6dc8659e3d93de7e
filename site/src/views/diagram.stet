// The drawing of every charge. The part of each that belongs to the followed routes is lit.
// Whatever can be clicked here is also in the Follow list, for the keyboard.
import browser
import icons { Icon }
import ../rules/amounts { dollars }
import ../rules/company { Company }
import ../rules/direction { set_line_apart }
import ../rules/flow { Bar, bar_width, lay_out, line_height, line_width }
import ../rules/labels { Label, labels_of }
import ../rules/routes { Route, Subject, amount_involving }
import ../rules/year { Year }

// A charge of one cent still gets a line that can be seen.
const hairline = 0.6

// A party with nothing to pay or pass on still gets a bar.
const min_bar_height = 2.0

const name_size = 14
const name_weight = 650

// A label stands this far from its bar.
const label_gap = 8.0

// A label is a name above an amount, and reaches about this far each way from its middle. Their
// baselines are then these distances from that middle. Further lines of a name add to all three.
const label_reach = 16.0
const name_rise = 2.0
const amount_drop = 13.0

// Only the browser knows how wide a name is, in the font that it has.
fn measured_labels(names: [Text]) -> List<Label> {
  pen = OffscreenCanvas(1, 1).get_context("2d") else panic("a new canvas has a pen")
  family = window.get_computed_style(document.document_element).get_property_value("--font-sans")
  pen.font = "{name_weight} {name_size}px {family}"
  pen.text_rendering = :geometric_precision
  labels_of(names, line => pen.measure_text(line).width <= line_width)
}

// The names are measured once, so give this view them for its key.
pub view Diagram(year: Year, followed: [Route], on.pick: Subject) {
  var labels = measured_labels(year.books.roster().names())
  live layout = lay_out(year, @labels.map(label => label.lines.size))

  <p class="scroll-hint">
    <Icon name={icons.move_horizontal}/>"Scroll the drawing sideways to see it all."
  </p>
  <div class="diagram">
    <svg
      viewBox="0 0 {flow.width} {@layout.height}"
      role="img"
      aria-label="The charges, as ribbons from each department to its users"
    >
      for ribbon in @layout.ribbons key (ribbon.from, ribbon.to) {
        charge = Subject.charge(ribbon.from, ribbon.to)
        lit = amount_involving(followed, charge)
        <g
          class="ribbon tone-{ribbon.from} to-{ribbon.to}"
          role="presentation"
          on.click={on.pick(charge)}
        >
          <title>"{charge.label(year.books.roster())}: {dollars(ribbon.amount)}"</title>
          <path
            class="whole"
            d={ribbon.outline(max(F64(ribbon.amount) * @layout.scale, hairline))}
          />
          if lit > 0 {
            <path class="lit" d={ribbon.outline(max(F64(lit) * @layout.scale, hairline))}/>
          }
        </g>
      }
      for bar in @layout.bars key bar.party {
        <LabeledBar
          roster={year.books.roster()}
          bar={bar}
          label={@labels[bar.party]}
          on.pick={on.pick(:party(bar.party))}
        />
      }
    </svg>
  </div>
}

view LabeledBar(roster: Company, bar: Bar, label: Label, on.pick) {
  is_team = roster.is_team(bar.party)
  x = if is_team { bar.x + bar_width + label_gap } else { bar.x - label_gap }

  // A department's ribbons arrive at its top, so its label keeps to the bottom.
  middle = if is_team {
    bar.y + bar.height / 2.0
  } else {
    bar.y + max(bar.height - label_reach - bar.headroom / 2.0, bar.height / 2.0)
  }

  name_y = middle - name_rise - bar.headroom / 2.0
  amount_y = middle + amount_drop + bar.headroom / 2.0

  <g class="bar tone-{bar.party}" class.selling={is_team} role="presentation" on.click={on.pick()}>
    <rect x={bar.x} y={bar.y} width={bar_width} height={max(bar.height, min_bar_height)} rx="2"/>
    <text class="name" font-size={name_size} font-weight={name_weight}>
      for at, line in label.lines key at {
        shown = set_line_apart(line, roster.name_of(bar.party))

        // The space between lines goes at the end that's away from the bar.
        <tspan x={x} y={name_y + F64(at) * line_height}>
          if is_team { "{shown} " } else { " {shown}" }
        </tspan>
      }
    </text>
    <text class="amount" x={x} y={amount_y}>{dollars(bar.amount)}</text>
  </g>
}
