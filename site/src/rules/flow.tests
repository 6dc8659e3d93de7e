import ./fixtures { Drawn }

// Whether stretches, each a top and a height, lie edge to edge from the top of the bar and within
// it.
fn lie_along(stretches: [(F64, F64)], bar: Bar) -> Bool {
  var y = bar.y
  for (top, height) in stretches {
    if (top - y).abs() > 0.001 { return false }
    y += height
  }

  y < bar.y + bar.height + 0.001
}

test "each charge has a ribbon from its sender's bar to its user's" (drawn: Drawn) {
  board = Board(drawn.company(), drawn.order()) catch _ { return }
  flow = lay_out(board)
  expect flow.ribbons.size == board.charges.rows.sum(row => row.count(amount => amount > 0))
  expect flow.ribbons.all(it => it.left - 0.001 < it.bend < it.right)
  for bar in flow.bars {
    expect 0.0 < bar.y and bar.y + bar.height < flow.height
    leaving = flow.ribbons.filter(it => it.from == bar.party)
    arriving = flow.ribbons.filter(it => it.to == bar.party)
    expect lie_along(leaving.map(it => (it.left_y, F64(it.amount) * flow.scale)), bar)
    expect lie_along(arriving.map(it => (it.right_y, F64(it.amount) * flow.scale)), bar)
  }
}
