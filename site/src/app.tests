import test_tabs { css, open_tab, wait }

with test_tabs

test "the page opens on two birds in neighboring trees" {
  tab = open_tab("/")
  expect tab.name_of(css(".tree.woodpecker")) == "The woodpecker, on the left tree"
  expect tab.name_of(css(".tree.you")) == "Your bird, on the right tree"
}

test "a key makes your bird peck, through the browser's real audio" {
  tab = open_tab("/")
  tab.press("j")
  expect tab.count(css(".you .impact")) == 1 and tab.count(css(".woodpecker .impact")) == 0
  wait(1s)
  expect tab.count(css(".impact")) == 0
}
