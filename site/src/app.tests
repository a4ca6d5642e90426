import test_tabs { css, open_tab }

with test_tabs

test "the page opens on two birds in neighboring trees" {
  tab = open_tab("/")
  expect tab.name_of(css(".tree.woodpecker")) == "The woodpecker, on the left tree"
  expect tab.name_of(css(".tree.you")) == "Your bird, on the right tree"
}
