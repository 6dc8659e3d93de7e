import ./board { Board }
import ./fixtures { Drawn }

// Whether stretches, each a top and a height, lie edge to edge from the top of the bar and within
// it.
fn lie_along(stretches: [(F64, F64)], bar: Bar) -> Bool {
  var y = bar.y
  for (top, height) in stretches {
    if (top - y).abs() > 0.001 { return false }
    y += height
  }

  y < bar.y + bar.height + 0.001
}

test "each charge has a ribbon from its sender's bar to its user's" (drawn: Drawn, lines: [u8; 7]) {
  board = Board(drawn.company(), drawn.order()) catch _ { return }
  flow = lay_out(Year.of_board(board), lines.map(count => Size(count % 5) + 1))
  expect flow.ribbons.size == board.charges.rows.sum(row => row.count(amount => amount > 0))
  expect flow.ribbons.all(it => it.left - 0.001 < it.bend < it.right)
  for bar in flow.bars {
    expect 0.0 < bar.y and bar.y + bar.height < flow.height
    leaving = flow.ribbons.filter(it => it.from == bar.party)
    arriving = flow.ribbons.filter(it => it.to == bar.party)
    expect lie_along(leaving.map(it => (it.left_y, F64(it.amount) * flow.scale)), bar)
    expect lie_along(arriving.map(it => (it.right_y, F64(it.amount) * flow.scale)), bar)
  }
}

test "a ribbon is as thick where it arrives as where it leaves" {
  ribbon = Ribbon {
    from: 0,
    to: 1,
    amount: 1,
    left: 0.0,
    bend: 2.0,
    right: 8.0,
    left_y: 1.0,
    right_y: 6.0,
  }

  expect ribbon.outline(3.0)
    == "M0.0,1.0 L2.0,1.0 C5.0,1.0 5.0,6.0 8.0,6.0 v3.0 C5.0,9.0 5.0,4.0 2.0,4.0 L0.0,4.0 Z"
}
