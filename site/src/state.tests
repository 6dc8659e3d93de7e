import test_tabs { BrowserTab, css, open_tab, role }
import ./rules/fixtures { chain_company, small_before_periods }
import ./steps {
  choose_file, columns, enter, finals, hold, move, open_board, open_example, open_small,
  replace_own_board, start_from, store_board, stored_board,
}

with test_tabs

const unsaved_warning =
  "This browser couldn't save your latest changes, and a reload will lose them. "
    + "Use Save CSV to keep them."

test "a move can be undone and redone, by button or by key" {
  tab = open_small()
  expect tab.is_disabled("Undo") and tab.is_disabled("Redo")
  move(tab, "Building", "right", 2)
  tab.click("Undo")
  expect columns(tab) == ["Building", "Technology"]
  tab.click("Redo")
  expect columns(tab) == ["Building + Technology"]
  tab.press("ctrl+z")
  expect columns(tab) == ["Building", "Technology"]
  tab.press("ctrl+shift+z")
  expect columns(tab) == ["Building + Technology"]
}

test "a drop that changes nothing leaves nothing to undo" {
  tab = open_small()
  move(tab, "Building", "right", 1)
  expect tab.is_disabled("Undo")
}

test "the board outlasts a reload" {
  tab = open_small()
  move(tab, "Building", "right", 3)
  tab.reload()
  expect columns(tab) == ["Technology", "Building"]
}

test "starting from an example can be undone, even while a card is held" {
  tab = open_small()
  replace_own_board(tab, "Three departments")
  expect columns(tab) == ["Technology", "Personnel", "Buildings"]
  hold(tab, "Buildings", "left", 2)
  tab.press("ctrl+z")
  expect columns(tab) == ["Building", "Technology"]
}

test "another tab's work arrives, and can't be undone from here" {
  tab = open_small()
  move(tab, "Building", "right", 2)
  move(open_tab("/"), "Technology", "left", 1)
  expect columns(tab) == ["Technology", "Building"]
  expect tab.is_disabled("Undo")
}

test "a saved order that strands costs is never shown" {
  tab = open_board(chain_company(), [2, 1, 0])
  expect tab.has_text(role(:alert), "couldn't be read")
  expect columns(tab) == ["Security", "Technology", "Personnel + Legal", "Buildings"]
}

test "the board still works when it can't be saved, and says so until a save works" {
  tab = open_small()
  tab.set_storage_full(true)
  replace_own_board(tab, "Three departments")
  expect columns(tab) == ["Technology", "Personnel", "Buildings"]
  expect tab.texts(role(:alert)) == [unsaved_warning]
  move(tab, "Technology", "right", 2)
  expect tab.texts(role(:alert)) == [unsaved_warning]

  tab.set_storage_full(false)
  move(tab, "Buildings", "left", 3)
  expect tab.count(role(:alert)) == 0
  tab.reload()
  expect tab.browser_messages().is_empty()
  expect columns(tab) == ["Buildings", "Technology + Personnel"]
}

test "an Undo or a Redo that can't be saved is warned of too" {
  tab = open_small()
  move(tab, "Building", "right", 2)
  button = each("Undo", "Redo")
  if button == "Redo" { tab.click("Undo") }
  tab.set_storage_full(true)
  tab.click(button)
  expect tab.texts(role(:alert)) == [unsaved_warning]
}

test "an edit that isn't saved is warned of in sight, and a CSV file keeps it through a reload" {
  tab = open_small()
  tab.resize(390, 600)
  tab.click("Costs and usage")
  tab.set_storage_full(true)
  enter(tab, "Cost of Building", "1200")
  expect tab.bounding_box(css("h1")).y < 0.0
  expect 0.0 <= tab.bounding_box(role(:alert)).y < 100.0

  tab.click("Save CSV")
  tab.add_file("kept.csv", "text/csv", tab.downloads()[0].body)
  tab.reload()
  expect tab.browser_messages() == ["Leave site?"]
  expect finals(tab) == ["$389.78", "$326.22"]
  choose_file(tab, "kept.csv")
  tab.click("Replace")
  expect finals(tab) == ["$676.44", "$639.56"]
}

test "a tab that couldn't save doesn't later erase what another tab saved meanwhile" {
  tab = open_small()
  tab.set_storage_full(true)
  move(tab, "Building", "right", 2)
  tab.set_storage_full(false)
  other = open_tab("/")
  replace_own_board(other, "Three departments")

  move(tab, "Technology", "left", 1)
  expect columns(other) == ["Technology", "Personnel", "Buildings"]
  expect columns(tab) == ["Technology", "Building"]
  expect tab.texts(role(:alert)) == [unsaved_warning]
}

test "a saved board that repeats a name is never shown" {
  var damaged = chain_company()
  damaged.teams[0] = "security"
  expect open_board(damaged, [0, 1, 2]).has_text(role(:alert), "couldn't be read")
}

test "a look at an example in a second tab doesn't erase the analyst's board" {
  tab = open_small()
  other = open_tab("/")
  start_from(other, "Five departments")
  other.close()
  expect columns(tab) == ["Building", "Technology"]
}

test "a tab that missed another's save doesn't erase it with a move" {
  tab = open_small()
  theirs = (stored_board(tab) else "").replace("60000", "120000")
  store_board(tab, theirs, is_heard: false)
  move(tab, "Building", "right", 2)
  expect stored_board(tab) == theirs
  expect finals(tab) == ["$676.44", "$639.56"]
}

type Change = move | cell | form | removal | suggestion | example | file | undo | redo

fn make(tab: BrowserTab, change: Change) {
  match change {
    :move => move(tab, "Building", "left", 1)
    :cell => { enter(tab, "Cost of Technology", "5") }
    :form | :removal => {
      tab.click("Edit Motor")
      tab.type("Name", "Fleet")
      tab.click(if change == :form { "Save" } else { "Remove" })
    }
    :suggestion => tab.click("Use this order")
    :example => replace_own_board(tab, "Three departments")
    :file => {
      tab.add_file(
        "teams.csv",
        "text/csv",
        "Department,Column,Cost,Measure,Pets\nPets,team,,,".bytes,
      )
      choose_file(tab, "teams.csv")
      tab.click("Replace")
    }
    :undo => tab.click("Undo")
    :redo => tab.click("Redo")
  }
}

test "a change is saved only over the board that it was made to, and otherwise the page says so" {
  tab = open_small()
  tab.click("Costs and usage")
  move(tab, "Building", "right", 2)
  move(tab, "Building", "right", 1)
  tab.click("Undo")

  ours = stored_board(tab) else panic("the moves were saved")
  theirs = ours.replace("Home", "Pets")
  is_behind = each(false, true)
  if is_behind { store_board(tab, theirs, is_heard: false) }

  change = Change.all[each(0..Change.all.size)]
  make(tab, change)
  if is_behind {
    expect stored_board(tab) == theirs and tab.is_disabled("Undo")
    expect tab.texts(css(".team h2")) == ["Pets", "Motor"]
    expect tab.count(css(".toast")) == 1 and tab.has_text(css(".toast"), "in another tab")
    if change is :form | :removal { expect tab.value("Name") == "Fleet" }
  } else {
    expect stored_board(tab) != ours
  }
}

// A test can't kill its browser, so this names the area and looks there.
test "the board is saved in the one area that outlasts a killed browser" {
  tab = open_small()
  move(tab, "Building", "right", 3)
  expect read_saved(tab.stored(:unsent, "board") else "")?.order.columns == [1, 0]
}

fn open_with_earlier(saved: Str) -> BrowserTab {
  tab = open_example()
  tab.store(:local, "board", saved)
  tab.reload()
  tab
}

test "a board that was saved before there were periods opens as Period 1, with the same charges" {
  tab = open_example()
  store_board(tab, small_before_periods)
  tab.reload()
  expect tab.texts(css(".periods option")) == ["Period 1"]
  expect finals(tab) == ["$389.78", "$326.22"] and tab.count(role(:alert)) == 0
}

test "a board that an earlier version saved is opened, and its changes are kept" {
  tab = open_with_earlier(small_before_periods)
  expect columns(tab) == ["Building", "Technology"]
  move(tab, "Building", "right", 3)
  tab.reload()
  expect columns(tab) == ["Technology", "Building"] and finals(tab) == ["$322.15", "$393.85"]
}

test "an earlier version's board that can't be read is warned of, until a change is saved" {
  tab = open_with_earlier("damaged")
  expect tab.has_text(role(:alert), "couldn't be read")
  move(tab, "Technology", "right", 2)
  expect tab.count(role(:alert)) == 0 and tab.stored(:local, "board") == "damaged"
}
