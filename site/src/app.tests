import test_tabs { css, open_tab }

with test_tabs

test "the room is drawn from its plan" {
  tab = open_tab("/")
  expect tab.count(css(".floor")) == 49 and tab.count(css(".piece-sofa")) == 5
  expect tab.count(css("[transform='translate(100 200)'] > .piece-nora_mat")) == 1
}
