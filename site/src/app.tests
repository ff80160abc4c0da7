import test_tabs
import ./helpers { open_page, start_game }
import ./rules/samples { trial_after }

with test_tabs

test "random clicks and keys break nothing" {
  set_time_limit(120s)
  start_game().run_random_steps(60)
}

test "random clicks and keys break nothing in a trial, or at its end" {
  set_time_limit(240s)
  open_page(trial_after(each("RRRRR", "RRRRMMMMRMRM"))).run_random_steps(30)
}

test "the sound stays off after a reload" {
  tab = start_game()
  tab.click("Turn the sound off")
  tab.reload()
  tab.click("Turn the sound on")
  expect tab.is_visible("Turn the sound off")
}
