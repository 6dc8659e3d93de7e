import test_tabs { BrowserTab, css }
import unicode
import ../rules/books { Books, Period }
import ../rules/company { max_name_length }
import ../rules/fixtures { busy_company }
import ../rules/names { visible }
import ../steps {
  move, open_books, open_example, open_lines, open_quarters, open_small, open_three, rows, show,
}

with test_tabs

fn thickness(tab: BrowserTab, selector: Str) -> Text? {
  outline = try tab.attribute(css(selector), "d")
  step = try outline.words().list().first_where(word => word.starts_with("v"))
  step[1..]
}

test "the drawing gives each party its amount, and each charge its thickness" {
  tab = open_small()
  expect tab.texts(css(".bar text")).join(" ")
    == "Building $600.00 Technology $236.00 Home $389.78 Motor $326.22"

  // The departments pass on $836 in all, which is drawn 320 high.
  expect thickness(tab, ".tone-0.to-1 .whole") == "45.9"
  expect thickness(tab, ".tone-1.to-2 .lit") == "80.3"
  expect tab.count(css(".ribbon")) == 5
}

test "one charge is followed to the teams that pay it" {
  tab = open_small()
  tab.type("Follow", "Building → Technology")
  expect tab.is_visible("Who pays this $120.00")
  expect tab.texts(css(".payers li")) == ["Home 88.9% $106.67", "Motor 11.1% $13.33"]
  expect rows(tab, ".routes")
    == ["Building → Technology → Home | $106.67", "Building → Technology → Motor | $13.33"]
  expect thickness(tab, ".tone-1.to-2 .lit") == "40.8"
  expect tab.count(css(".lit")) == 3
}

test "all that a department passes on, or a team pays, is followed along each of its routes" {
  tab = open_three()
  tab.type("Follow", "All that Personnel passes on")
  expect tab.is_visible("Who pays this $360,000.00")
  expect tab.texts(css(".payers li")) == ["Motor 20.8% $75,000.00", "Home 79.2% $285,000.00"]
  passed_on = rows(tab, ".routes")
  expect passed_on.size == 8 and passed_on[0] == "Personnel → Home | $160,000.00"

  tab.type("Follow", "All that Home pays")
  expect tab.is_visible("Who pays this $720,000.00")
  paid = rows(tab, ".routes")
  expect paid.size == 7 and paid[0] == "Buildings → Home | $270,000.00"
}

test "a click follows a team, and a second click lets go" {
  tab = open_small()
  tab.click(css(".bar .name", text: "Motor"))
  expect tab.texts(css(".payers li")) == ["Motor 100% $326.22"]
  tab.click(css(".bar .name", text: "Motor"))
  expect tab.is_visible("Who pays this $716.00")
  expect rows(tab, ".routes").size == 6
}

test "a move that ends the followed charge goes back to showing everything" {
  tab = open_small()
  tab.type("Follow", "Building → Technology")
  move(tab, "Building", "right", 2)
  expect tab.is_visible("Who pays this $716.00")
}

test "a click on a ribbon follows that charge alone" {
  tab = open_small()
  tab.point_at(css(".tone-1.to-2"), 20.0, tab.bounding_box(css(".tone-1.to-2")).height - 30.0)
  tab.pointer_down()
  tab.pointer_up()
  expect tab.is_visible("Who pays this $209.78")
}

test "under All periods, a charge is traced in each period and then added up" {
  tab = open_quarters()
  expect tab.texts(css(".bar text")).join(" ")
    == "Technology $1,500,000.00 Personnel $1,020,000.00 Buildings $1,620,000.00 "
      + "Motor $1,420,000.00 Home $1,280,000.00"
  tab.type("Follow", "Technology → Personnel")
  expect tab.is_visible("Who pays this $480,000.00")
  expect tab.texts(css(".payers li b")) == ["$265,000.00", "$215,000.00"]
  expect rows(tab, ".routes")[0] == "Technology → Personnel → Buildings → Motor | $245,000.00"
  show(tab, "Q2")
  expect tab.is_visible("Who pays this $360,000.00")
  expect tab.texts(css(".payers li b")) == ["$240,000.00", "$120,000.00"]
}

test "the drawing says that it scrolls sideways, just when it does" {
  tab = open_small()
  (width, scrolls) = each((390, true), (900, true), (1000, false))
  tab.resize(width, 800)
  expect tab.overflows_horizontally(css(".diagram")) == scrolls
  expect tab.is_visible("Scroll the drawing sideways to see it all.") == scrolls
}

// Nothing in the table of routes is cut off, or has to be scrolled to.
fn routes_fit(tab: BrowserTab) -> Bool {
  frame = tab.bounding_box(css(".routes"))
  not tab.overflows_horizontally(css("html, .routes :is(div:has(table), td)"))
    and tab.bounding_boxes(css(".routes :is(th, td, .party)"))
      .all(box => box.x + box.width <= frame.x + frame.width + 1.0)
}

test "on a phone, every page of routes shows its amounts whole" {
  set_time_limit(120s)
  tab = open_example()
  tab.resize(390, 800)
  expect rows(tab, ".routes")[0] == "Technology → Motor | $2,205,461.26"
  for _ in 1..8 {
    expect routes_fit(tab)
    tab.click("Next page")
  }

  expect routes_fit(tab) and tab.is_visible("71–72 of 72")
}

test "the longest routes, with the widest names and amounts, fit a phone" {
  set_time_limit(120s)
  var company = busy_company(8, 1)
  for at, edit department in company.departments {
    department.name = "{at}{"W".repeat(max_name_length - 1)}"
  }

  periods = List.filled_by(12, at => Period { name: "P{at + 1}", company })
  tab = open_books(Books { periods }, [0, 1, 2, 3, 4, 5, 6, 7])
  tab.resize(390, 800)
  expect routes_fit(tab)

  // The smallest amounts have come the longest way.
  tab.click("Amount")
  expect rows(tab, ".routes").any(row => row.split_text(" → ").list().size == 9) and routes_fit(tab)
}

// The drawing's edges cut off no label.
fn labels_fit(tab: BrowserTab) -> Bool {
  frame = tab.bounding_box(css(".diagram svg"))
  tab.bounding_boxes(css(".bar text")).all(box => {
    frame.x <= box.x
      and box.x + box.width <= frame.x + frame.width
      and frame.y <= box.y
      and box.y + box.height <= frame.y + frame.height
  })
}

test "teams whose names begin alike have their own labels, and a name in capitals isn't cut off" {
  tab = open_example()
  tab.resize(1400, 1000)
  open_lines(tab, [
    "Department,Column,Cost,Measure,WORKPLACE MANAGEMENT,Technology,Commercial Lines North,Commercial Lines South",
    "WORKPLACE MANAGEMENT,1,600,rooms,0,20,50,30",
    "Technology,2,300,tickets,10,0,10,80",
    "Commercial Lines North,team,,,,,,",
    "Commercial Lines South,team,,,,,,",
  ])

  expect labels_fit(tab) and tab.texts(css(".bar .name"))[0] == "WORKPLACE MANAGEMENT"
  expect tab.texts(css(".selling text"))
    == ["Commercial Lines North", "$346.67", "Commercial Lines South", "$553.33"]

  tab.click("Costs and usage")
  for side in ["North", "South"] {
    tab.click("Edit Commercial Lines {side}")
    tab.type("Name", "Commercial Lines {side} Region Renewals")
    tab.click("Save")
  }

  tab.click("Trace")
  expect labels_fit(tab)
    and tab.texts(css(".selling .name"))
      == ["Commercial Lines North Region Renewals", "Commercial Lines South Region Renewals"]
}

// A name that differs from the others of its kind only by this number, at its start, middle or end.
fn long_name(kind: Int, at: Int) -> Text {
  pieces = ["W", "i", "Lines ", "WWWW W", "מחשוב ", "تقنية", "情報", "😀", "Ж", "‱"]
  var chars = pieces[kind].repeat(max_name_length).chars.list().map(char => "{char}")
  chars.truncate(max_name_length - 3)
  chars.insert([0, 18, chars.size][at % 3], "{at + 10}")
  "{chars.join("").trim()}"
}

// No label lies over another, or over a bar.
fn labels_are_apart(tab: BrowserTab) -> Bool {
  parts =
    List.filled_by(tab.count(css(".bar")), at => tab.bounding_boxes(css(".bar.tone-{at} > *")))
  for at, own in parts {
    for other in parts[..at].flat_map(boxes => boxes) {
      if own.any(box => box.overlaps(other)) { return false }
    }
  }

  true
}

test "whatever the names and amounts, each label has its whole name, inside the drawing" {
  set_time_limit(240s)
  kind = each(0..10)
  (departments, teams) = each((8, 12), (8, 1), (1, 12))
  var company = busy_company(departments, teams)
  for at, edit department in company.departments { department.name = long_name(kind, at) }
  for at, edit team in company.teams { team = long_name(kind, departments + at) }

  periods =
    List.filled_by(if teams == 1 { 12 } else { 1 }, at => Period { name: "P{at + 1}", company })
  tab = open_books(Books { periods }, List.filled_by(departments, at => Int(at / 2)))
  expect tab.texts(css(".bar .name")).map(label => visible(label).replace(" ", ""))
    == company.names().map(name => name.replace(" ", ""))
  for width in [1400, 390] {
    tab.resize(width, 1000)
    expect labels_fit(tab) and labels_are_apart(tab)
  }
}

test "names that look the same still get labels that don't" {
  var company = busy_company(1, 6)
  company.teams = [
    "Motor",
    "Motor\u{200b}",
    "Motor (2)",
    "Home Life",
    "Home\u{a0}Life",
    "Mo\u{ad}tor",
  ]
  labels = open_books(Books(company), [0]).texts(css(".selling .name"))
  expect Set.of(labels.map(label => unicode.words(visible(label)).join(" "))).size == 6
}
