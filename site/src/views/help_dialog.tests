import test_tabs { css, role }
import ../helpers { is_in_sight, open_page }

with test_tabs

test "the help says which key places a pin, on a laptop that's zoomed in" {
  set_time_limit(120s)
  tab = open_page(none, screen: (640, 360))
  tab.click("How to play")
  expect tab.is_visible("Place or reverse a pin")
}

test "the help lists every key, and fits, in a window of any width" {
  set_time_limit(120s)
  width = each(320, 700, 1280)
  tab = open_page(none, screen: (width, 600))
  tab.click("How to play")
  for command in keys.commands { expect tab.is_visible(command.label) }
  expect not tab.overflows_horizontally(role(:dialog))
}

test "the help explains Undo, and lists both of its keys" {
  tab = open_page(none)
  tab.click("How to play")
  expect tab.has_text(role(:dialog), "Undo takes back your last change to the pins")
  listed = tab.texts(css(".keys dl")).join("")
  expect listed.contains("Undo U") and listed.contains("Undo Ctrl Z")
}

test "a phone's help leaves the keys out" {
  set_time_limit(120s)
  tab = open_page(none, screen: (390, 800), has_touch: true)
  tab.click("How to play")
  expect tab.is_visible("How to read the wind") and not tab.is_visible("Place or reverse a pin")
}

test "the help explains the trial, with its button still in sight" {
  tab = open_page(none, screen: (1280, 600))
  tab.click("How to play")
  expect is_in_sight(tab.bounding_box("Back to the yard"), (1280, 600))
  for words in [
    "There are 11 steps",
    "start at step 5",
    "after 12 yards with whirls",
    "Your limit is",
  ] {
    expect tab.has_text(role(:dialog), words)
  }
}
