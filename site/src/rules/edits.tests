import ./fixtures { Drawn, busy_company, chain_company, small_company }
import ./order { Order }

fn small_board() -> Board { Board(small_company(), Order.ranked([0, 1])) }

test "a new department goes in a new first column, and removing it leaves no trace" {
  draft = DepartmentDraft {
    position: none,
    name: " Post ",
    cost: "10",
    measure: "letters",
    usage: ["1", "", "", "3"],
  }

  board = with_department(small_board(), draft)
  expect board.company.names() == ["Building", "Technology", "Post", "Home", "Motor"]
  expect board.order.columns == [1, 2, 0]
  expect board.charges.rows[2] == [2_50, 0, 0, 0, 7_50]
  expect without_party(board, 2) == small_board()
}

test "a new team takes its share, and removing it leaves no trace" {
  board = with_team(small_board(), TeamDraft { position: none, name: "Life", usage: ["10", ""] })
  expect board.finals == [246_44, 169_56, 300_00]
  expect without_party(board, 4) == small_board()
}

test "removing the first department keeps the others' usage with the right users" {
  expect without_party(small_board(), 0).finals == [103_11, 12_89]
}

test "a form that's saved untouched changes nothing" (drawn: Drawn) {
  board = Board(drawn.company(), drawn.order()) catch _ { return }
  expect with_department(board, DepartmentDraft(board.company, 2)) == board
  expect with_team(board, TeamDraft(board.company, 1)) == board
}

test "a name can't be blank, or anyone else's" {
  draft = TeamDraft(small_company(), none)
  expect with_team(small_board(), draft) fails Refusal {
    reason: "The name has to have 1 to 40 characters.",
  }

  expect with_team(small_board(), TeamDraft { ..draft, name: "BUILDING" }) fails Refusal {
    reason: "The name BUILDING is used twice.",
  }
}

test "an edit can't strand costs" {
  board = Board(chain_company(), Order.ranked([0, 1, 2]))
  expect with_usage(board, 0, 1, "0") fails Refusal {
    reason: "Security would be left with $50.00 and no users to its right.",
  }

  expect without_party(board, 3) fails Refusal {
    reason: "Technology would be left with $60.00 and no users to its right.",
  }
}

test "a full board takes no more" {
  board = Board(busy_company(8, 12), Order.side_by_side(8))
  department = DepartmentDraft { ..DepartmentDraft(board.company, none), name: "Post" }
  team = TeamDraft { ..TeamDraft(board.company, none), name: "Pets" }
  expect with_department(board, department) fails Refusal {
    reason: "The board holds 8 departments.",
  }

  expect with_team(board, team) fails Refusal { reason: "The board holds 12 teams." }
}
