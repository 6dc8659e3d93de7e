import test_tabs { BrowserTab, css }
import ../steps { move, open_small, rows }

with test_tabs

fn thickness(tab: BrowserTab, selector: Str) -> Text? {
  outline = try tab.attribute(css(selector), "d")
  step = try outline.words().list().first_where(word => word.starts_with("v"))
  step[1..]
}

test "the drawing gives each party its amount, and each charge its thickness" {
  tab = open_small()
  expect tab.texts(css(".bar text")).join(" ")
    == "Building $600.00 Technology $236.00 Home $389.78 Motor $326.22"

  // The departments pass on $836 in all, which is drawn 320 high.
  expect thickness(tab, ".tone-0.to-1 .whole") == "45.9"
  expect thickness(tab, ".tone-1.to-2 .lit") == "80.3"
  expect tab.count(css(".ribbon")) == 5
}

test "one charge is followed to the teams that pay it" {
  tab = open_small()
  tab.type("Follow", "Building → Technology")
  expect tab.is_visible("Who pays this $120.00")
  expect tab.texts(css(".payers li")) == ["Home 88.9% $106.67", "Motor 11.1% $13.33"]
  expect rows(tab, ".routes")
    == ["Building → Technology → Home | $106.67", "Building → Technology → Motor | $13.33"]
  expect thickness(tab, ".tone-1.to-2 .lit") == "40.8"
  expect tab.count(css(".lit")) == 3
}

test "a click follows a team, and a second click lets go" {
  tab = open_small()
  tab.click(css(".bar .name", text: "Motor"))
  expect tab.texts(css(".payers li")) == ["Motor 100% $326.22"]
  tab.click(css(".bar .name", text: "Motor"))
  expect tab.is_visible("Who pays this $716.00")
  expect rows(tab, ".routes").size == 6
}

test "a move that ends the followed charge goes back to showing everything" {
  tab = open_small()
  tab.type("Follow", "Building → Technology")
  move(tab, "Building", "right", 2)
  expect tab.is_visible("Who pays this $716.00")
}

test "a click on a ribbon follows that charge alone" {
  tab = open_small()
  tab.point_at(css(".tone-1.to-2"), 20.0, tab.bounding_box(css(".tone-1.to-2")).height - 30.0)
  tab.pointer_down()
  tab.pointer_up()
  expect tab.is_visible("Who pays this $209.78")
}
