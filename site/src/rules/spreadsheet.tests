import ./fixtures { Drawn, small_company }

const headings = "Department,Column,Cost,Measure"

fn refusal_of(text: Str) -> Text {
  _ = read_board(text) catch refusal { return refusal.reason }
  "It was read."
}

test "a board reads back as it was written" (drawn: Drawn) {
  company = Company { ..drawn.company(), teams: ["=SUM(A1)", `Fire, "theft"`, "'Santé"] }
  board = Board(company, drawn.order()) catch _ { return }
  expect read_board(write_board(board)) == board
}

test "columns are found by name, and blank rows are skipped" {
  text = "{headings},Home,Technology,Motor,Building\nBuilding,5,$600,units,3,2,5,\n,,,,,,,\nTechnology,9,116,units,8,,1,1"
  expect read_board(text) == Board(small_company(), Order.ranked([0, 1]))
}

test "a faulty file is refused with the reason" {
  expect refusal_of("").starts_with("Its headings have to begin")
  expect refusal_of("\"") == "It isn't valid CSV, at line 1."
  expect refusal_of("{headings},Home\nPost,1,5,letters,1") == "Post has no column."
  expect refusal_of("{headings},Home,home") == "home has two columns."
  expect refusal_of("{headings},a,b,c,d,e,f,g,h,i,j,k,l,m").starts_with("The board holds")

  start = "{headings},Post,Home\nPost"
  expect refusal_of("{start},1,5") == "Each row has to have as many cells as the first."
  expect refusal_of("{start},x,5,letters,0,1") == "The column of Post has to be a whole number."
  expect refusal_of("{start},1,5,letters,1,1") == "Usage of Post by itself has to be 0."
  expect refusal_of("{start},1,5,letters,0,0").starts_with("Post would be left with $5.00")
}
