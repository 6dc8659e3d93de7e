import test_tabs { BrowserTab, css, open_tab, role, wait }
import ./rules/fixtures { eight_lines, seven_lines }
import ./steps {
  add_period, columns, enter, finals, move, open_example, open_lines, remove_period, show,
  stored_board,
}

with test_tabs

test method_for {
  0, true  => :survey_on_page
  4, true  => :survey_on_page
  5, true  => :survey_in_worker
  6, true  => :survey_in_worker
  7, true  => :climb_in_worker
  6, false => :survey_on_page
  7, false => :climb_on_page
}

fn open_unmarked(lines: [Text]) -> BrowserTab {
  tab = open_example()
  open_lines(tab, lines)
  expect tab.is_visible("Are Motor, Home, Life and Commercial the selling teams?")
  tab.click("Yes")
  tab
}

// A step takes 10 ms of a test's time, and there are 75.
const search_time = 2s

fn search(tab: BrowserTab) {
  tab.click("Try every order")
  wait(search_time)
}

test "seven departments get the closest order, which outlasts using it and undoing that" {
  set_time_limit(120s)
  tab = open_unmarked(seven_lines)
  expect tab.texts(css(".misplaced")) == ["$119,543.71"]
  expect tab.is_visible("No single move comes closer.")

  search(tab)
  expect tab.is_visible("Yours ranks 556 of 47,293 allowed orders")
  expect tab.count(css(".histogram span")) == 40 and tab.is_visible("The closest order")
  expect tab.texts(css(".suggestion .chips"))
    == ["Buildings → Personnel + Security → Finance + Audit → Technology → Legal"]
  expect tab.is_visible("It misplaces $28,602.78.")
  expect tab.texts(css(".misplaced")) == ["$119,543.71"]

  tab.click("Use this order")
  expect finals(tab) == ["$2,770,006.74", "$2,156,372.68", "$2,929,052.54", "$2,644,568.04"]
  expect tab.is_visible("No order comes closer than yours.")
  expect tab.is_visible("Yours ranks 1 of 47,293 allowed orders")
  tab.click("Undo")
  expect tab.is_visible("Yours ranks 556 of 47,293 allowed orders")
}

test "eight departments get the closest order" {
  set_time_limit(240s)
  tab = open_unmarked(eight_lines)
  expect tab.texts(css(".misplaced")) == ["$82,400.19"]
  expect tab.is_visible("No single move comes closer.")
  search(tab)
  expect tab.is_visible("Yours ranks 2,687 of 545,835 allowed orders")
  expect tab.texts(css(".suggestion .chips"))
    == ["Technology + Audit → Legal → Personnel → Post → Buildings + Security + Finance"]
  expect tab.is_visible("It misplaces $8,993.51.")
}

// Seven departments, with the figures to hand.
fn open_seven() -> BrowserTab {
  tab = open_unmarked(seven_lines)
  tab.click("Costs and usage")
  tab
}

fn begin_search(tab: BrowserTab) {
  tab.click("Try every order")
  wait(100ms)
  expect tab.is_visible(role(:progressbar)) and not tab.is_visible("Try every order")
}

fn offers_search(tab: BrowserTab) -> Bool {
  tab.is_visible("Try every order")
    and tab.count(css(".ranking, progress")) == 0
    and not tab.is_visible("The closest order")
    and not tab.is_visible("No order comes closer than yours.")
}

test "a search shows its progress, and Stop leaves everything as it was" {
  set_time_limit(120s)
  tab = open_seven()
  board = stored_board(tab)
  begin_search(tab)
  early = tab.texts(css(".survey .row span"))[0]
  wait(300ms)
  late = tab.texts(css(".survey .row span"))[0]
  percents = [early, late].map(text => text.replace("%", "").to_int() else panic("it's a number"))
  expect 0 < percents[0] < percents[1] < 100
  expect tab.is_visible("No single move comes closer.")

  tab.click("Stop")
  wait(search_time)
  expect offers_search(tab) and stored_board(tab) == board
  search(tab)
  expect tab.is_visible("Yours ranks 556 of 47,293 allowed orders")
  expect stored_board(tab) == board
}

test "moves, the suggestion and Undo don't stop a search, even from another tab" {
  set_time_limit(120s)
  tab = open_seven()
  other = open_tab("/")
  begin_search(tab)
  move(other, "Legal", "right", 2)
  tab.click("Use this order")
  tab.click("Undo")
  expect tab.is_visible("Stop")
  move(tab, "Legal", "left", 1)
  wait(search_time)
  expect tab.is_visible("Yours ranks 556 of 47,293 allowed orders")
}

test "Largest first keeps a search, whether it's running or has finished" {
  set_time_limit(120s)
  tab = open_seven()
  if each(true, false) {
    begin_search(tab)
    tab.click("Largest first")
    expect tab.is_visible("Stop")
    wait(search_time)
  } else {
    search(tab)
    expect tab.is_visible("Yours ranks 556 of 47,293 allowed orders")
    tab.click("Largest first")
  }

  expect columns(tab)
    == ["Finance", "Personnel", "Buildings", "Audit", "Security", "Technology", "Legal"]
  expect tab.texts(css(".misplaced")) == ["$286,919.08"]
  expect tab.is_visible("Yours ranks 6,726 of 47,293 allowed orders")
  expect tab.is_visible("The closest order") and tab.is_visible("It misplaces $28,602.78.")
}

type Change =
  | cost
  | usage
  | new_team
  | no_team
  | new_department
  | file
  | other_tab
  | undo
  | there_and_back

fn make(tab: BrowserTab, other: BrowserTab, change: Change) {
  match change {
    :cost => enter(tab, "Cost of Legal", "700,000")
    :usage => enter(tab, "Usage of Legal by Motor", "51")
    :new_team | :new_department => {
      tab.click(if change == :new_team { "Add a selling team" } else { "Add a department" })
      enter(tab, "Name", "Pets")
    }
    :no_team => {
      tab.click("Edit Life")
      tab.click("Remove")
    }
    :file => {
      open_lines(tab, seven_lines.map(line => line.replace("Life", "Pets")))
      tab.click("Yes")
      tab.click("Replace")
    }
    :other_tab => enter(other, "Cost of Legal", "700,000")
    :undo => tab.click("Undo")
    :there_and_back => {
      enter(tab, "Cost of Legal", "700,000")
      tab.click("Undo")
    }
  }
}

test "any other change stops a search or drops its result, wherever it came from" {
  set_time_limit(120s)
  tab = open_seven()
  other = open_tab("/")
  other.click("Costs and usage")

  // This gives Undo a change of figures to take back.
  enter(tab, "Cost of Audit", "1")
  if each(true, false) {
    begin_search(tab)
  } else {
    search(tab)
    expect tab.is_visible("The closest order") and not offers_search(tab)
  }

  make(tab, other, Change.all[each(0..Change.all.size)])
  expect offers_search(tab)
  wait(search_time)
  expect offers_search(tab)
}

test "a search that's begun with a figure still in its cell is of the new figures" {
  set_time_limit(120s)
  tab = open_seven()
  enter(tab, "Cost of Legal", "700,000")
  begin_search(tab)
  tab.click("Stop")
  tab.type("Cost of Legal", "600,000")
  search(tab)
  expect tab.is_visible("Yours ranks 556 of 47,293 allowed orders")
}

test "a board that shrinks to six departments during a search is ranked on its own figures" {
  set_time_limit(120s)
  tab = open_seven()
  expect offers_search(tab)
  begin_search(tab)
  tab.click("Edit Audit")
  tab.click("Remove")
  wait(search_time)
  expect tab.has_text(css(".ranking"), " of 4,683 allowed orders")
  expect not tab.is_visible("Try every order") and not tab.is_visible("Stop")
}

// Seven departments and two periods, in the second of which Technology costs much more.
fn open_two_periods() -> BrowserTab {
  tab = open_seven()
  add_period(tab, "Second")
  enter(tab, "Cost of Technology", "5,000,000")
  tab
}

test "a search judges all periods, outlasts choosing another, and goes with a change to either" {
  set_time_limit(120s)
  tab = open_two_periods()
  show(tab, "All periods")
  expect tab.texts(css(".misplaced")) == ["$264,513.54"]
  begin_search(tab)
  show(tab, "Period 1")
  wait(search_time)
  for period in ["Second", "All periods", "Period 1"] {
    expect tab.is_visible("Yours ranks 615 of 47,293 allowed orders")
    expect tab.texts(css(".suggestion .chips"))
      == ["Buildings → Security → Personnel → Finance + Audit → Technology → Legal"]
    expect tab.is_visible("The closest order")
      and tab.is_visible("It misplaces $36,010.24 over all periods.")
    show(tab, period)
  }

  show(tab, each("Period 1", "Second"))
  enter(tab, "Cost of Legal", "700,000")
  expect offers_search(tab)
}

test "adding, renaming or removing a period stops a search" {
  set_time_limit(120s)
  tab = open_two_periods()
  begin_search(tab)
  match each(0..3) {
    0 => add_period(tab, "Third")
    1 => remove_period(tab, "Period 1")
    else => {
      tab.click("Edit period")
      enter(tab, "Name", "Later")
    }
  }

  expect offers_search(tab)
  wait(search_time)
  expect offers_search(tab)
}

// The page says that it's working, and shows nothing that it found for other figures.
fn is_working(tab: BrowserTab) -> Bool {
  tab.is_visible("Working out the suggestion…")
    and tab.count(css(".ranking, .settled, .suggestion button")) == 0
}

test "with several periods, a closer order follows each move, and an old one is never offered" {
  set_time_limit(120s)
  tab = open_two_periods()
  wait(100ms)
  expect tab.is_visible("No single move comes closer.")

  // The second move comes while the first one's suggestion is being worked out.
  move(tab, "Technology", "left", 4)
  move(tab, "Technology", "left", 4)
  expect is_working(tab)
  wait(100ms)
  expect tab.is_visible("A closer order")
  suggested = tab.texts(css(".suggestion .chips"))
  tab.click("Use this order")
  expect is_working(tab) and [columns(tab).join(" → ")] == suggested
  wait(100ms)
  expect tab.is_visible("No single move comes closer.")

  tab.click("Undo")
  expect is_working(tab)
  wait(100ms)
  show(tab, "Period 1")
  expect tab.texts(css(".suggestion .chips")) == suggested
}

test "with several periods, six departments are ranked unasked, on the latest figures" {
  set_time_limit(120s)
  tab = open_two_periods()
  tab.click("Edit Audit")
  tab.click("Remove")
  expect is_working(tab) and not tab.is_visible("Try every order")
  wait(100ms)
  expect tab.has_text(css(".ranking"), " of 4,683 allowed orders")
    and tab.is_visible("The closest order")
  verdict = tab.texts(css(".verdict"))

  enter(tab, "Cost of Legal", "9,000,000")
  expect is_working(tab)
  enter(tab, "Cost of Legal", "600,000")
  wait(100ms)
  expect tab.texts(css(".verdict")) == verdict

  // A move needs no new survey.
  tab.click("Use this order")
  expect tab.is_visible("No order comes closer than yours.")
}

test "a search that's stopped, by Stop or by a change, isn't taken for a lost connection" {
  set_time_limit(120s)
  tab = open_seven()
  begin_search(tab)
  if each(true, false) { tab.click("Stop") } else { enter(tab, "Cost of Legal", "700,000") }
  wait(search_time)
  expect offers_search(tab) and tab.texts(css(".toast")).all(text => text.starts_with("Opened"))
}
