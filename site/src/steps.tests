// Steps that the page tests share.
import json
import test_tabs { BrowserTab, css, open_blank_tab }
import ./rules/books { Books }
import ./rules/company { Company }
import ./rules/fixtures { small_company, two_quarters }
import ./rules/order { Order }
import ./rules/saved { Saved }

pub fn open_example() -> BrowserTab {
  tab = open_blank_tab()
  tab.resize(1280, 1600)
  tab.visit("/")
  tab
}

pub fn open_three() -> BrowserTab {
  tab = open_example()
  start_from(tab, "Three departments")
  tab
}

pub fn open_board(take company: Company, ranks: [Int]) -> BrowserTab {
  open_books(Books(company), ranks)
}

pub fn open_books(take books: Books, ranks: [Int]) -> BrowserTab {
  tab = open_example()
  store_board(tab, json.encode(Saved { books, order: Order.ranked(ranks) }))
  tab
}

// Building comes first, and then Technology.
pub fn open_small() -> BrowserTab { open_board(small_company(), [0, 1]) }

pub fn open_quarters() -> BrowserTab { open_books(two_quarters().books, [0, 1, 2]) }

// The text that the browser has saved.
pub fn stored_board(tab: BrowserTab) -> Text? { tab.stored(:unsent, "board") }

// Saves the text as another tab would.
pub fn store_board(tab: BrowserTab, text: Str?, is_heard: Bool = true) {
  tab.store(:unsent, "board", text, is_heard: is_heard)
}

pub fn enter(tab: BrowserTab, field: Str, text: Str) {
  tab.type(field, text)
  tab.press("enter")
}

pub fn show(tab: BrowserTab, period: Str) { tab.type("Showing", period) }

pub fn add_period(tab: BrowserTab, name: Str) {
  tab.click("Add a period")
  tab.type("Name", name)
  tab.click("Save")
}

pub fn remove_period(tab: BrowserTab, name: Str) {
  show(tab, name)
  tab.click("Edit period")
  tab.click("Remove")
}

// The period that's chosen.
pub fn shown(tab: BrowserTab) -> Text { tab.texts(css(".periods option:checked"))[0] }

// Chooses the example, and leaves any question unanswered.
pub fn start_from(tab: BrowserTab, example: Str) {
  tab.click("Start from")
  tab.click(example)
}

// This fails unless the page asks first.
pub fn replace_own_board(tab: BrowserTab, example: Str) {
  start_from(tab, example)
  tab.click("Replace")
}

// The button has to be pressed, as a person would, or Stet declines the question that follows.
pub fn choose_file(tab: BrowserTab, name: Str) {
  tab.click("Open CSV")
  tab.type(css("input[type=file]"), name)
}

pub fn open_lines(tab: BrowserTab, lines: [Text]) {
  tab.add_file("board.csv", "text/csv", lines.join("\n").bytes)
  choose_file(tab, "board.csv")
}

// The names in each column, from left to right.
pub fn columns(tab: BrowserTab) -> List<Text> {
  List.filled_by(tab.count(css(".rank")), column => {
    tab.texts(css("[aria-label='Column {column + 1}'] h2")).join(" + ")
  })
}

pub fn finals(tab: BrowserTab) -> List<Text> { tab.texts(css(".team .final")) }

// Lifts a card by the keyboard, and holds it some lanes away. The gaps count as lanes.
pub fn hold(tab: BrowserTab, name: Str, direction: Str, lanes: Int) {
  tab.press_in("Move {name}", "space")
  for _ in 0..lanes { tab.press(direction) }
}

pub fn move(tab: BrowserTab, name: Str, direction: Str, lanes: Int) {
  hold(tab, name, direction, lanes)
  tab.press("space")
}

// The rows of the table that's inside an element, with bars between the cells.
pub fn rows(tab: BrowserTab, within: Str) -> List<Text> {
  cells = tab.texts(css("{within} tbody :is(th, td)"))
  cells.chunks(tab.count(css("{within} thead th"))).map(row => row.join(" | "))
}
