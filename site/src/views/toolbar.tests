import test_tabs { css }
import ../steps { columns, finals, open_small }

with test_tabs

test "a saved file can be changed and opened again" {
  tab = open_small()
  tab.click("Save CSV")
  file = tab.downloads()[0]
  expect file.name == "shared-costs.csv"
  tab.add_file("changed.csv", "text/csv", file.text().replace("600.00", "1200").bytes)
  tab.type(css("input[type=file]"), "changed.csv")
  expect finals(tab) == ["$676.44", "$639.56"]
  tab.click("Undo")
  expect finals(tab) == ["$389.78", "$326.22"]
}

test "a file that isn't a board changes nothing" {
  tab = open_small()
  tab.add_file("notes.csv", "text/csv", "milk,eggs".bytes)
  tab.type(css("input[type=file]"), "notes.csv")
  expect tab.has_text(css(".toast"), "notes.csv wasn't opened. Its headings have to begin")
  expect columns(tab) == ["Building", "Technology"]
}
