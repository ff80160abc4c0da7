import test_tabs { css, open_tab, wait }

with test_tabs

test "a yard can be looked at three times, one look after another" {
  tab = open_tab("/")
  tab.set_frame_rate(10)
  tab.click("Start watching")
  for _ in 0..2 {
    wait(7s)
    expect tab.is_disabled("Look again")
    wait(1s)
    tab.click("Look again")
  }

  wait(8s)
  expect tab.is_disabled("Look again")
}
