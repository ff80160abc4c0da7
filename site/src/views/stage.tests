import test_tabs { BrowserTab, open_blank_tab, wait }
import ../helpers { yard_canvas }

with test_tabs

fn shows_whole_yard(tab: BrowserTab, width: Int, height: Int) -> Bool {
  box = tab.bounding_box(yard_canvas())
  min(box.x, box.y) >= -1.0
    and box.x + box.width <= F64(width + 1)
    and box.y + box.height <= F64(height + 1)
}

test "a small phone that's held sideways shows the whole yard" {
  tab = open_blank_tab()
  tab.set_frame_rate(10)
  tab.resize(640, 360)
  tab.visit("/")
  tab.click("Start watching")
  wait(500ms)
  expect shows_whole_yard(tab, 640, 360)
}
