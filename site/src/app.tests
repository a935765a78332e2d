import test_tabs { open_tab }

with test_tabs

test "nothing that's clicked or pressed at random breaks the page" {
  set_time_limit(120s)
  open_tab(each("/?room=lets-pretend", "/?build=room")).run_random_steps(40)
}
