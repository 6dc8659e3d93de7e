import test_tabs { BrowserTab, css, open_tab, role }
import ../rules/fixtures { amount_rule, busy_company }
import ../steps {
  columns, enter, finals, open_board, open_quarters, open_small, open_three, replace_own_board,
  show,
}

with test_tabs

test "a board is built from nothing" {
  tab = open_small()
  replace_own_board(tab, "An empty board")
  expect tab.is_visible("There are no costs to pass on yet")
  for name in ["Pets", "Travel"] {
    tab.click("Add a selling team")
    enter(tab, "Name", name)
  }

  tab.click("Add a department")
  tab.type("Name", "Post")
  tab.type("Own cost in dollars", "100")
  tab.click("Save")
  expect tab.is_visible("Post would be left with $100.00 and no users to its right.")
  tab.type(role(:field, "Pets"), "1")
  tab.type(role(:field, "Travel"), "2")
  tab.click("Save")
  expect columns(tab) == ["Post"]
  expect finals(tab) == ["$33.33", "$66.67"]
  expect tab.value("Cost of Post") == "100.00"
}

test "a form that's left half filled changes nothing, and starts afresh" {
  tab = open_small()
  tab.click("Costs and usage")
  tab.click("Edit Motor")
  tab.type("Name", "home")
  tab.click("Save")
  expect tab.is_visible("The name home is used twice.")
  tab.press("escape")
  expect tab.is_disabled("Undo")
  tab.click("Edit Motor")
  expect tab.value("Name") == "Motor" and tab.value("Building (units)") == "5"
  expect tab.count(css("dialog .alert")) == 0
}

test "a form with several faults is refused for one at a time, as each is mended" {
  tab = open_three()
  tab.click("Costs and usage")
  tab.click("Edit Technology")
  tab.type("Own cost in dollars", "x")
  tab.type("Usage is counted in", "")
  tab.type(role(:field, "Motor"), "x")
  for (field, text, reason) in [
    ("Name", "Home", "The name Home is used twice."),
    ("Name", "Technology", "The cost {amount_rule}"),
    ("Own cost in dollars", "600,000.00", "The measure has to have 1 to 40 characters."),
    ("Usage is counted in", "tickets", "Usage by Motor {amount_rule}"),
  ] {
    tab.type(field, text)
    tab.click("Save")
    expect tab.texts(css("dialog .alert")) == [reason]
  }

  tab.click("Cancel")
  tab.click("Edit Motor")
  tab.type("Personnel (employees)", "x")
  tab.click("Save")
  expect tab.texts(css("dialog .alert")) == ["Usage of Personnel {amount_rule}"]
}

test "a department and a team that have no figures change no charge, and have statements" {
  tab = open_three()
  tab.click("Costs and usage")
  for (opener, name) in [("Add a department", "Post"), ("Add a selling team", "Pets")] {
    tab.click(opener)
    enter(tab, "Name", name)
  }

  expect columns(tab)[0] == "Post" and tab.texts(css(".uncharged"))[0] == "Has no users yet"
  expect finals(tab) == ["$480,000.00", "$720,000.00", "$0.00"]
  expect tab.texts(css(".team .effect"))[2] == "comes out even"

  tab.click("Statements")
  tab.type("Show", "Selling team: Pets")
  expect tab.texts(css(".words"))[0]
    == "Pets is charged $0.00. With mutual service counted fully it would be charged $0.00, "
      + "so in this order it comes out even."
  tab.type("Show", "Support department: Post")
  expect tab.texts(css(".words"))[0]
    == "Post is in column 1 of 4. It costs $0.00 and is charged $0.00, so it passes on $0.00."

  tab.click("Costs and usage")
  tab.click("Edit Post")
  tab.click("Remove")
  expect tab.is_visible("Removed. Undo brings it back.")
}

test "a department is renamed, removed and brought back" {
  tab = open_small()
  tab.click("Costs and usage")
  tab.click("Edit Building")
  tab.type("Name", "Premises")
  tab.click("Save")
  tab.click("Edit Premises")
  tab.click("Remove")
  expect columns(tab) == ["Technology"]
  expect finals(tab) == ["$103.11", "$12.89"]
  tab.click("Undo")
  expect columns(tab) == ["Premises", "Technology"]
}

test "a form doesn't overwrite figures that another tab has changed" {
  tab = open_small()
  tab.click("Costs and usage")
  tab.click("Edit Motor")
  other = open_tab("/")
  replace_own_board(other, "An empty board")
  tab.click("Save")
  expect tab.has_text(css("dialog .alert"), "changed in another tab")
}

test "a team can be removed, but not the last one that can pay" {
  tab = open_small()
  tab.click("Costs and usage")
  tab.click("Edit Home")
  tab.click("Remove")
  expect tab.texts(css(".team h2")) == ["Motor"]
  tab.click("Edit Motor")
  tab.click("Remove")
  expect tab.is_visible("Technology would be left with $716.00 and no users to its right.")
  tab.click("Cancel")
  expect finals(tab) == ["$716.00"]
}

test "the browser asks before a reload loses a form that's half filled" {
  tab = open_small()
  tab.click("Costs and usage")
  tab.click("Add a department")
  tab.type("Name", "Post")
  tab.reload()
  expect tab.browser_messages() == ["Leave site?"]
}

test "an invisible character doesn't make a name new, or make a name at all" {
  (name, reason) = each(
    ("Motor\u{200b}", "is used twice."),
    ("Mo\u{ad}tor", "is used twice."),
    ("\u{200b}", "The name has to have 1 to 40 characters."),
  )

  tab = open_small()
  replace_own_board(tab, "Three departments")
  tab.click("Costs and usage")
  tab.click("Edit Home")
  tab.type("Name", name)
  tab.click("Save")
  expect tab.texts(css(".team h2")) == ["Motor", "Home"]
  expect tab.has_text(css("dialog .alert"), reason)
}

test "a board that was saved with such names still works, and they're corrected one at a time" {
  var company = busy_company(2, 3)
  (company.departments[0].name, company.departments[1].name) = ("Post", "Po\u{ad}st")
  company.teams = ["Motor", "Motor\u{200b}", "\u{200b}"]
  tab = open_board(company, [0, 1])
  tab.click("Costs and usage")
  enter(tab, css(".cost.tone-1 input"), "0")
  expect tab.texts(css(".balance b"))[0] == "$10,000,000,000.00"

  for (row, name) in [(3, "Legal"), (5, "Home"), (6, "Life")] {
    tab.click(css(".figures tbody tr:nth-child({row}) button"))
    tab.type("Name", name)
    tab.click("Save")
    tab.reload()
    tab.click("Costs and usage")
  }

  expect columns(tab) == ["Post", "Legal"]
  expect tab.texts(css(".team h2")) == ["Motor", "Home", "Life"]
}

test "a new team starts at zero in the other periods, and a reload keeps that" {
  tab = open_quarters()
  show(tab, "Q1")
  tab.click("Costs and usage")
  tab.click("Add a selling team")
  expect tab.is_visible("These figures are for Q1. It starts at zero in the other periods.")
  tab.type("Name", "Life")
  tab.type("Technology (tickets)", "100")
  tab.click("Save")
  tab.reload()
  show(tab, "Q1")
  expect finals(tab)[2] == "$300,000.00"
  show(tab, "Q2")
  expect finals(tab) == ["$940,000.00", "$560,000.00", "$0.00"]
}

test "a form has its own period's figures, and a new name goes to every period" {
  tab = open_quarters()
  show(tab, "Q2")
  tab.click("Costs and usage")
  tab.click("Edit Home")
  expect tab.value("Personnel (employees)") == ""
  tab.click("Cancel")
  tab.click("Edit Technology")
  expect tab.value("Own cost in dollars") == "900,000.00"
  tab.type("Name", "Systems")
  tab.type("Own cost in dollars", "0")
  tab.click("Save")
  expect finals(tab) == ["$400,000.00", "$200,000.00"]
  show(tab, "Q1")
  expect columns(tab)[0] == "Systems" and finals(tab) == ["$480,000.00", "$720,000.00"]
}

test "a removal that strands a period that isn't showing is refused" {
  tab = open_quarters()
  show(tab, "Q1")
  tab.click("Costs and usage")
  tab.click("Edit Buildings")
  tab.click("Remove")
  expect tab.is_visible(
    "In Q2, Personnel would be left with $750,000.00 and no users to its right."
  )
}

// All of the reason is inside both the form's frame and the window, and no notice covers it.
fn is_reason_in_sight(tab: BrowserTab, window_height: Int) -> Bool {
  (box, frame) = (tab.bounding_box(css("dialog .alert")), tab.bounding_box(css("dialog")))
  is_covered = tab.is_visible(css(".toast"))
    and tab.bounding_boxes(css(".toast")).any(notice => notice.overlaps(box))
  not is_covered
    and box.y >= max(frame.y, 0.0)
    and box.y + box.height <= min(frame.y + frame.height, F64(window_height))
    and not tab.overflows_horizontally(css("dialog, dialog .alert"))
}

test "a long form's refusal is in sight each time, and what was typed stays" {
  set_time_limit(120s)
  (width, height) = each((1366, 650), (390, 750))
  tab = open_board(busy_company(8, 12), [0, 1, 2, 3, 4, 5, 6, 7])
  tab.resize(width, height)
  tab.click("Costs and usage")
  tab.click("Edit Department 1")
  for cost in ["4.9m", "5m"] {
    enter(tab, "Own cost in dollars", cost)
    expect tab.texts(css("dialog .alert")) == ["The cost {amount_rule}"]
      and is_reason_in_sight(tab, height)
    expect tab.value("Own cost in dollars") == cost
  }

  enter(tab, "Own cost in dollars", "4,900,000")
  expect tab.count(css("dialog")) == 0 and tab.value("Cost of Department 1") == "4,900,000.00"
}

test "in any form and window, the reason is in sight wherever the form was sent from" {
  set_time_limit(240s)
  (width, height) = each((1366, 650), (390, 750), (750, 340))
  var company = busy_company(7, 11)
  for at, edit department in company.departments { department.name = "{at}{"W".repeat(39)}" }

  tab = open_board(company, [0, 1, 2, 3, 4, 5, 6])
  tab.click("Costs and usage")
  tab.resize(width, height)
  taken = company.departments[1].name
  for opener in [
    "Edit {company.departments[0].name}",
    "Edit Team 1",
    "Add a department",
    "Add a selling team",
    "Add a period",
  ] {
    tab.click(opener)
    name = if opener == "Add a period" { "All periods" } else { taken }
    tab.type("Name", name)
    for control in [
      css("dialog form > label input"),
      css("dialog fieldset > :last-child input"),
      "Save",
    ] {
      if tab.count(control) == 0 { continue }
      tab.press_in(control, "enter")
      expect is_reason_in_sight(tab, height) and tab.value("Name") == name
    }

    tab.click("Cancel")
  }
}

test "a long form's reason is in sight after Remove, or another tab's change, even beside a notice" {
  set_time_limit(120s)
  var company = busy_company(8, 12)
  for team in 8..20 { company.departments[6].usage[team] = 0 }

  tab = open_board(company, [0, 1, 2, 3, 4, 5, 6, 7])
  tab.resize(390, 750)
  tab.click("Costs and usage")
  tab.click("Edit Team 1")
  tab.click("Remove")
  tab.click("Edit Department 8")
  tab.press_in("Remove", "enter")
  expect tab.is_visible(css(".toast")) and is_reason_in_sight(tab, 750)
  expect tab.has_text(css("dialog .alert"), "Department 7 would be left with")

  replace_own_board(open_tab("/"), "An empty board")
  tab.press_in("Name", "enter")
  expect tab.has_text(css("dialog .alert"), "changed in another tab")
    and is_reason_in_sight(tab, 750)
}
