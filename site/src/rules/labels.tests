fn lines_of(names: [Text]) -> List<List<Text>> {
  labels_of(names, line => line.char_count() <= 8).map(label => label.lines)
}

test "a label's lines end at spaces, or else inside a word that's too wide" {
  expect lines_of(["Motor", "A B Home Life", "An Underwriters Co"])
    == [["Motor"], ["A B Home", "Life"], ["An", "Underwri", "ters Co"]]
}

test "a name is numbered if its lines would be an earlier one's" {
  expect lines_of(["Personal 1", "Personal1"]) == [["Personal", "1"], ["Personal", "1 (2)"]]
}

test "a label has all of its name, in lines that fit" (letters: List<u8>) {
  name = letters.map(letter => ["a", "W", "é", "ב", " "][letter % 5]).join("")
  lines = lines_of([name])[0]
  expect lines.join("").replace(" ", "") == name.replace(" ", "")
  expect lines.all(line => 1 <= line.char_count() <= 8)
}
