// Lays out the drawing of the charges. The departments go down like stairs, each in a band of its
// own. A ribbon stays in its sender's band until it's near its user, so none runs behind a bar.
import ./year { Year }

pub const width = 1200.0
pub const bar_width = 10.0
const label_room = 160.0

// A label's name takes as many lines of this size as it needs.
pub const line_width = 136.0
pub const line_height = 17.0

// This is room for a name of one line, and an amount.
const spacing = 34.0
const stairs_height = 320.0

// The ribbons fan out to the teams over this distance, and turn toward a department within it.
const fan_width = 300.0

// `headroom` is the height of its name's lines after the first. Half is kept free on each side.
pub data Bar { party: Size, amount: Int, x: F64, y: F64, height: F64, headroom: F64 }

// The heights are those of its top edge, which runs level from `left` to `bend`.
pub data Ribbon {
  from: Size,
  to: Size,
  amount: Int,
  left: F64,
  bend: F64,
  right: F64,
  left_y: F64,
  right_y: F64,
}

// There's a bar for each party. `scale` is the height of one cent.
pub data Flow { bars: List<Bar>, ribbons: List<Ribbon>, scale: F64, height: F64 }

// `line_counts` says how many lines each party's name takes.
pub fn lay_out(year: Year, line_counts: [Size]) -> Flow {
  roster = year.books.roster()
  accumulated = List.filled_by(roster.departments.size, at => year.passed_on(at))
  scale = stairs_height / F64(max(accumulated.sum(), 1))
  headrooms = line_counts.map(count => line_height * F64(count - 1))
  sides = [headrooms[..accumulated.size], headrooms[accumulated.size..]].map(
    side => side.sum(headroom => spacing + headroom)
  )
  height = stairs_height + max(sides[0], sides[1])
  column_width = (width - 2.0 * label_room - fan_width) / F64(max(year.order.column_count() - 1, 1))

  var bars = List<Bar>()
  for party, amount in accumulated + year.finals {
    x = if year.order.columns.get(party) is some(column) {
      label_room + F64(column) * column_width
    } else {
      width - label_room
    }

    headroom = headrooms[party]
    bars.push(Bar { party, amount, x, y: 0.0, height: F64(amount) * scale, headroom })
  }

  stack(edit bars, year.order.left_to_right(), height)
  stack(edit bars, roster.team_parties(), height)
  ribbons = ribbons_between(year, bars, scale, min(column_width, fan_width))
  Flow { bars, ribbons, scale, height }
}

// Spreads some of the bars evenly from the top to the bottom.
fn stack(edit bars: List<Bar>, parties: [Size], height: F64) {
  taken = parties.sum(party => bars[party].height + bars[party].headroom)
  room = (height - taken) / F64(parties.size)
  var y = room / 2.0
  for party in parties {
    bars[party].y = y + bars[party].headroom / 2.0
    y += bars[party].height + bars[party].headroom + room
  }
}

fn ribbons_between(year: Year, bars: [Bar], scale: F64, turn_width: F64) -> List<Ribbon> {
  senders = year.order.left_to_right()

  // The ribbon that turns down first leaves lowest, so one sender's ribbons don't cross.
  users = year.books.roster().team_parties() + senders.sorted_by(at => -year.order.columns[at])
  var ribbons = List<Ribbon>(), entries = bars.map(bar => bar.y)
  for from in senders {
    var left_y = bars[from].y
    for to in users {
      amount = year.charge(from, to)
      if amount == 0 { continue }

      (left, right) = (bars[from].x + bar_width, bars[to].x)
      bend =
        right + bar_width - (if year.books.roster().is_team(to) { fan_width } else { turn_width })
      ribbons.push(Ribbon { from, to, amount, left, bend, right, left_y, right_y: entries[to] })
      left_y += F64(amount) * scale
      entries[to] += F64(amount) * scale
    }
  }

  ribbons
}

// An SVG path around the top of the ribbon, down to this thickness.
pub fn Ribbon.outline(self, thickness: F64) -> Text {
  middle = (@bend + @right) / 2.0
  (low_left, low_right) = (@left_y + thickness, @right_y + thickness)
  [
    "M{point(@left, @left_y)} L{point(@bend, @left_y)}",
    "C{point(middle, @left_y)} {point(middle, @right_y)} {point(@right, @right_y)}",
    "v{thickness.to_fixed(1)}",
    "C{point(middle, low_right)} {point(middle, low_left)} {point(@bend, low_left)}",
    "L{point(@left, low_left)} Z",
  ].join(" ")
}

fn point(x: F64, y: F64) -> Text { "{x.to_fixed(1)},{y.to_fixed(1)}" }
