import test_tabs { open_tab, role }
import ./rules/fixtures { chain_company }
import ./steps { columns, hold, move, open_board, open_small }

with test_tabs

test "a move can be undone and redone, by button or by key" {
  tab = open_small()
  expect tab.is_disabled("Undo") and tab.is_disabled("Redo")
  move(tab, "Building", "right", 2)
  tab.click("Undo")
  expect columns(tab) == ["Building", "Technology"]
  tab.click("Redo")
  expect columns(tab) == ["Building + Technology"]
  tab.press("ctrl+z")
  expect columns(tab) == ["Building", "Technology"]
  tab.press("ctrl+shift+z")
  expect columns(tab) == ["Building + Technology"]
}

test "a drop that changes nothing leaves nothing to undo" {
  tab = open_small()
  move(tab, "Building", "right", 1)
  expect tab.is_disabled("Undo")
}

test "the board outlasts a reload" {
  tab = open_small()
  move(tab, "Building", "right", 3)
  tab.reload()
  expect columns(tab) == ["Technology", "Building"]
}

test "starting from an example can be undone, even while a card is held" {
  tab = open_small()
  tab.click("Start from")
  tab.click("Three departments")
  expect columns(tab) == ["Technology", "Personnel", "Buildings"]
  hold(tab, "Buildings", "left", 2)
  tab.press("ctrl+z")
  expect columns(tab) == ["Building", "Technology"]
}

test "another tab's work arrives, and can't be undone from here" {
  tab = open_small()
  move(tab, "Building", "right", 2)
  move(open_tab("/"), "Technology", "left", 1)
  expect columns(tab) == ["Technology", "Building"]
  expect tab.is_disabled("Undo")
}

test "a saved order that strands costs is never shown" {
  tab = open_board(chain_company(), [2, 1, 0])
  expect tab.has_text(role(:alert), "couldn't be read")
  expect columns(tab) == ["Security", "Technology", "Personnel + Legal", "Buildings"]
}

test "the board still works when it can't be saved" {
  tab = open_small()
  tab.set_storage_full(true)
  tab.click("Start from")
  tab.click("Three departments")
  expect columns(tab) == ["Technology", "Personnel", "Buildings"]
}

test "a saved board that repeats a name is never shown" {
  var damaged = chain_company()
  damaged.teams[0] = "security"
  expect open_board(damaged, [0, 1, 2]).has_text(role(:alert), "couldn't be read")
}
