import test_tabs { css, open_tab }

test "the page opens on an example" with test_tabs {
  tab = open_tab("/")
  expect tab.title() == "Shared Cost Order Board"
  expect tab.texts(css(".team h2")) == ["Motor", "Home", "Life", "Commercial"]
}
