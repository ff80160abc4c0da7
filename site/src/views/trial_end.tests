import test_tabs { BrowserTab, css, wait }
import ../helpers { open_page, paint_at, paint_for, rows, tracks_switch }
import ../rules/pin { Pin }
import ../rules/samples { at, play_on, trial_after, trial_number }
import ../rules/trial

with test_tabs

// Its calm yard is at step 6, and has a pin on a bend.
fn fooled_by_a_bend() -> Game {
  var played = trial_after("RRMRMMRMR")
  bend = played.yard_in(played.round).weather.bends[0]
  expect played.change_pins(:add(Pin { place: bend.place, spin: bend.spin }))
  expect played.reveal() and played.go_on()
  play_on(edit played, "MRM")
  played
}

test "the end draws each yard at its step, read or misread, and marks the limit" {
  set_time_limit(120s)
  tab = open_page(fooled_by_a_bend())
  expect tab.texts(css("h2")) == ["Your limit is step 5 50 scraps"]
  expect tab.texts(css(".path .limit")) == ["5"]
  (lines, stops) = (tab.bounding_boxes(css(".step text")), tab.bounding_boxes(css(".stop")))
  expect lines[10].y < lines[0].y and stops.size == 13
  for round, step in [5, 6, 7, 6, 7, 6, 5, 6, 5, 6, 5, 4, 5] {
    (stop, line) = (stops[round], lines[step - 1])
    expect (stop.y + stop.height / 2.0).is_near(line.y + line.height / 2.0, 3.0)
    if round > 0 { expect stops[round - 1].x < stop.x }
  }

  drawn = [".dot", ".cross", ".ring"].map(shape => {
    tab.bounding_boxes(css(".stop {shape}"))
      .filter_map(box => stops.find_where(it => it.overlaps(box)))
  })

  expect drawn == [[0, 1, 3, 6, 8, 11], [2, 4, 5, 7, 9, 10, 12], [9]]
}

test "any yard of a trial can be seen again, at the step where it was played" {
  set_time_limit(120s)
  played = fooled_by_a_bend()
  tab = open_page(played)
  expect tab.texts(css(".gallery .read")) == ["1", "2", "4", "7", "9", "12"]
  tab.click("Yard 10, step 6, calm, misread")
  expect tab.is_visible("Yard 10 was at step 6 (30 scraps).")
  expect rows(tab) == ["1 Stray The wind only bends here −30", "This yard −30 of 100"]

  tab.click("Yard 3, step 7, misread")
  tab.click(tracks_switch)
  wait(2s)
  dealt = trial.deal(played.number, 2, 7)
  expect rows(tab).last() == "This yard 0 of 300"
  for eye in dealt.weather.eyes { expect paint_at(tab, eye.place) == paint_for(eye.spin) }
  for it in dealt.scraps { expect paint_at(tab, it.place_at(0.5)) != :nothing }
}

fn slip_counts(tab: BrowserTab) -> List<Text> { tab.texts(css(".slips dd")) }

test "with no pin ever placed, every whirl is counted as missed and nothing else is" {
  tab = open_page(trial_after("MMMMMMMMMMMM"))
  expect tab.texts(css("h2")) == ["No limit yet"] and slip_counts(tab) == ["27", "0", "0", "0", "0"]
}

test "a pin on a calm yard's bend is counted as a stray at a bend" {
  // The other yards that were misread have 3, 2, 3, 1, 2 and 2 whirls.
  expect slip_counts(open_page(fooled_by_a_bend())) == ["13", "0", "1", "0", "0"]
}

// Every kind of slip is made a different number of times.
fn slipping_everywhere() -> Game {
  var played = Game.new_trial(trial_number)
  while played.stage != :finished {
    shown = played.yard_in(played.round).weather
    var pins: List<Pin> = [Pin { place: shown.bends[0].place, spin: :clockwise }]
    if played.round < 3 {
      pins.push(Pin { place: shown.partings[0].place, spin: :clockwise })
    }

    if played.round < 2 { pins.push(Pin { place: at(30.0, 30.0), spin: :clockwise }) }
    if played.round < 5 {
      backward = Pin { place: shown.eyes[0].place, spin: shown.eyes[0].spin.reversed() }
      pins.extend(List.filled(if played.round < 4 { 2 } else { 1 }, backward))
    }

    for it in pins { expect played.change_pins(:add(it)) }
    played.reveal()
    played.go_on()
  }

  played
}

test "what fooled the player is counted as the reveals tell it" {
  set_time_limit(120s)
  tab = open_page(slipping_everywhere())
  var told = List<Text>()
  for position in 1..=13 {
    tab.click(css(".gallery button:nth-child({position})"))
    told.append(rows(tab))
  }

  reasons = ["Missed.", "wrong spin", "only bends", "meet and part", "Another pin", "No eye within"]
  expect reasons.map(reason => told.count(row => row.contains(reason))) == [22, 5, 13, 3, 4, 2]
  expect tab.texts(css(".slips div")) == [
    "Whirls missed 22",
    "Wrong spins 5",
    "Strays at bends 13",
    "Strays at partings 3",
    "Strays elsewhere 6",
  ]
}
