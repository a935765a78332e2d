import test_tabs { css, open_tab }

with test_tabs

test "nothing that's clicked or pressed at random breaks the page" {
  set_time_limit(120s)
  open_tab(each("/?room=lets-pretend", "/?build=room")).run_random_steps(40)
}

test "the narrowest phone needs no scrolling sideways" {
  tab = open_tab(each("/?plan=N.A-...-n.a&from=home", "/?build=room"))
  tab.resize(320, 640)
  expect not tab.overflows_horizontally(css("html"))
  tab.click("Rooms")
  expect not tab.overflows_horizontally(css("dialog"))
}
