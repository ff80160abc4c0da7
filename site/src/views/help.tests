import test_tabs { open_tab }

with test_tabs

test "the help says which key places a pin, on a laptop that's zoomed in" {
  tab = open_tab("/")
  tab.resize(640, 360)
  tab.click("How to play")
  expect tab.is_visible("Place or reverse a pin")
}
