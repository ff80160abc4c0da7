import test_tabs { BrowserTab, css, wait }
import ../helpers {
  answer, eyes_in, open_page, paint_at, paint_for, paint_of, pin_eye, press_main_button, rows,
  start_game, tracks_switch,
}
import ../rules/samples { game_at, wind_number }
import ../rules/vector { Vector }

with test_tabs

// Pins every eye in the given yards, and leaves the rest empty. The helpers' course has 1, 2, 0, 2,
// 2, 3, 1 and 1 whirls.
fn play_through(tab: BrowserTab, pinned: [Int]) {
  for round in 0..8 {
    if pinned.has(round) {
      for eye in eyes_in(round) { pin_eye(tab, eye) }
    }

    answer(tab)
    press_main_button(tab)
  }
}

// Each of the yard's eyes has ribbons of its own color close by.
fn expect_thumbnail(tab: BrowserTab, round: Int) {
  canvas = css(".gallery button:nth-child({round + 1}) canvas")
  scale = tab.bounding_box(canvas).width / 1000.0
  for eye in eyes_in(round) {
    paints = List.filled_by(12, i => {
      place = (eye.place + Vector.polar(F64(i), 35.0 + 3.0 * F64(i))) * scale
      paint_of(tab.color_at(canvas, place.x, place.y))
    })

    expect paints.has(paint_for(eye.spin))
  }
}

test "a whole game ends with the fewest scraps that were read, and can be shared and looked over" {
  set_time_limit(120s)
  tab = start_game()
  play_through(tab, [0, 1, 4])
  expect tab.texts(css("hgroup")) == ["600 of 1,300 points You read the wind from 50 scraps"]
  expect tab.has_text(css(".panel"), "Your best ever is 50.")
  expect tab.texts(css(".gallery .read")) == ["400", "240", "140", "50"]

  tab.click("Copy a challenge")
  [title, result, link] = (tab.copied() else "").lines() else panic("not three lines")
  expect title == "Find the Eye of It 🌀🌀🌀🍂🌀🍂🍂🍂"
  expect result == "600 points, and I read the wind from 50 scraps."
  expect link.starts_with("http") and link.ends_with("/?wind=5")

  tab.click("30 scraps, misread")
  wait(2s)
  expect rows(tab).size == 4 and rows(tab)[3] == "This yard 0 of 300"
  for eye in eyes_in(5) { expect paint_at(tab, eye.place) == paint_for(eye.spin) }

  for round in 0..8 { expect_thumbnail(tab, round) }

  tab.click("Play a new wind")
  expect tab.texts(css("h2")) == ["400 scraps"] and tab.texts(css(".points")) == ["0 points"]
  expect not tab.address().contains("wind")
  tab.visit("/?wind=5")
  expect tab.has_text(css(".panel"), "Your best is 50. This link deals the same yards")
}

test "a player who pins nothing isn't told that they read the wind" {
  set_time_limit(120s)
  tab = start_game()
  play_through(tab, [])
  expect tab.texts(css("hgroup")) == ["100 of 1,300 points The wind wins this time"]
  expect tab.stored(:local, "fewest-scraps") is none
  tab.click("Copy a challenge")
  expect (tab.copied() else "").lines()[..2]
    == ["Find the Eye of It 🍂🍂🌀🍂🍂🍂🍂🍂", "100 points."]
}

test "the tracks stay on at the end and in looking back, and a reload forgets both" {
  tab = open_page(game_at(wind_number, 7))
  tab.click("Nothing spins here")
  tab.click(tracks_switch)
  wait(1s)
  tab.click("See how little you need")
  expect tab.is_visible("100 of 1,300 points") and tab.is_checked(tracks_switch)
  wait(1s)
  tab.click("30 scraps, misread")
  expect rows(tab).last() == "This yard 0 of 300" and tab.is_checked(tracks_switch)
  tab.reload()
  expect tab.is_visible("100 of 1,300 points") and not tab.is_checked(tracks_switch)
  expect rows(tab).last() == "This yard 0 of 100"
}
