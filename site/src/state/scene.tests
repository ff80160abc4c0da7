// These read the canvas back, and compare it with the yard that was dealt.
import test_tabs { BrowserTab, css, open_blank_tab, wait }
import ../helpers {
  answer, open_page, paint_at, paint_for, pin_eye, pixel, press_main_button, saved_game, start_game,
  tracks_switch, yard_canvas,
}
import ../rules/course
import ../rules/game { Game }
import ../rules/ground
import ../rules/pin { Pin }
import ../rules/ribbon
import ../rules/samples { game_at, game_at_end, play_on, trial_after, wind_number }
import ../rules/scrap { Scrap }
import ../rules/trial
import ../rules/vector { Vector }

with test_tabs

fn opacity_at(tab: BrowserTab, place: Vector) -> Int {
  target = pixel(tab, place)
  tab.color_at(yard_canvas(), target.x, target.y).a
}

fn seconds_into_look(tab: BrowserTab) -> F64 {
  tab.attribute(css("progress"), "value")?.to_float() else panic("the look has no progress")
}

test "each look shows the scraps where the wind has them, and nothing gives the answer away" {
  set_time_limit(120s)
  tab = start_game()
  yard = course.deal(wind_number, 0)
  for _ in 0..2 {
    wait(4s)
    now = seconds_into_look(tab)
    showing = yard.scraps.filter(it => 0.35 < it.progress(now) < 0.65)
    expect showing.size > 10
    for it in showing { expect opacity_at(tab, it.place_at(it.progress(now))) > 120 }
    wait(4s)
    for it in showing { expect opacity_at(tab, it.place_at(it.progress(now))) == 0 }
    expect opacity_at(tab, yard.weather.eyes[0].place) == 0
    tab.click("Look again")
  }
}

// In the last yard, twelve scraps are all that there are, so none of the evidence is left undrawn.
test "every yard's look shows that yard's scraps, for all seven seconds" {
  set_time_limit(120s)
  round = each(0..8)
  tab = open_page(game_at(course.last_number, round))
  scraps = course.deal(course.last_number, round).scraps
  tab.click("Look again")
  var seen = Set<Int>(), latest = 0.0
  for _ in 0..39 {
    wait(200ms)
    now = seconds_into_look(tab)
    latest = max(latest, now)
    index = scraps.find_where(it => 0.35 < it.progress(now) < 0.65) else continue
    expect opacity_at(tab, scraps[index].place_at(scraps[index].progress(now))) > 120
    seen.add(index)
  }

  expect seen.size >= 12 and 6.75 < latest < 7.0
}

test "a new game shows its own first yard, whichever was being looked back at" {
  tab = open_page(game_at_end())
  tab.click("30 scraps, misread")
  tab.click("Play a new wind")
  wait(4s)
  now = seconds_into_look(tab)
  showing =
    course.deal(saved_game(tab).number, 0).scraps.filter(it => 0.35 < it.progress(now) < 0.65)
  expect showing.size > 10
  for it in showing { expect opacity_at(tab, it.place_at(it.progress(now))) > 120 }
}

test "the hat shows for its moment, and not before or after" {
  set_time_limit(120s)
  tab = start_game()
  hat = course.deal(wind_number, 0).scraps.first_where(it => it.kind == :hat) else panic("no hat")
  var solid_frames = 0
  for _ in 0..80 {
    wait(100ms)
    place = hat.place_at(hat.progress(seconds_into_look(tab)))
    brim = [Vector { x: -18.0, y: 5.0 }, Vector { x: 18.0, y: 5.0 }, Vector { y: -8.0 }]
    if brim.all(offset => opacity_at(tab, place + offset) > 200) { solid_frames += 1 }
  }

  expect 8 <= solid_frames <= 15
}

test "opening the help doesn't freeze the scraps in sight" {
  tab = start_game()
  wait(4s)
  tab.click("How to play")
  wait(200ms)
  now = seconds_into_look(tab)
  showing = course.deal(wind_number, 0).scraps.filter(it => 0.35 < it.progress(now) < 0.65)
  expect showing.size > 10
  for it in showing { expect opacity_at(tab, it.place_at(it.progress(now))) == 0 }
}

test "a hidden tab misses none of the look" {
  tab = start_game()
  wait(2s)
  tab.hide()
  wait(1m)
  tab.show()
  wait(200ms)
  expect 1.0 < seconds_into_look(tab) < 1.8
}

test "the reveal draws this yard's ribbons, and on request the scraps' tracks" {
  set_time_limit(120s)
  tab = start_game()
  answer(tab)
  press_main_button(tab)
  answer(tab)
  yard = course.deal(wind_number, 1)
  on_ribbons = ribbon.weave(yard.weather)
    .map(it => it.stitches[it.stitches.size / 2].place)
    .filter(place => ground.holds(place, margin: 5.0))
  expect on_ribbons.size > 20 and on_ribbons.all(place => paint_at(tab, place) != :nothing)

  tab.click(tracks_switch)
  wait(200ms)
  for it in yard.scraps[..40] { expect opacity_at(tab, it.place_at(0.5)) > 100 }
  press_main_button(tab)
  answer(tab)
  expect not tab.is_checked(tracks_switch)
}

test "the reveal colors each whirl by its spin, marks each decoy, and ties a pin to its own eye" {
  set_time_limit(120s)
  tab = start_game()
  answer(tab)
  press_main_button(tab)
  shown = course.deal(wind_number, 1).weather
  pin_eye(tab, shown.eyes[1], off_by: Vector { y: -90.0 })
  answer(tab)
  for eye in shown.eyes {
    paints = List.filled_by(40, i => paint_at(tab, eye.place + Vector { x: 44.0 + F64(i) }))
    expect paints.has(paint_for(eye.spin)) and not paints.has(paint_for(eye.spin.reversed()))
  }

  // Only the dark disc of a marker covers so much ground, and only the tie is white.
  for decoy in shown.decoys() {
    expect [0.0, 2.0, 4.0].all(angle => opacity_at(tab, decoy + Vector.polar(angle, 20.0)) > 210)
  }

  on_tie = pixel(tab, shown.eyes[1].place + Vector { y: -50.0 })
  color = tab.color_at(yard_canvas(), on_tie.x, on_tie.y)
  expect min(color.r, color.g) > 200
}

test "for someone who asks for less motion, the first screen holds still" {
  tab = open_blank_tab()
  tab.set_frame_rate(10)
  tab.set_reduced_motion(true)
  tab.visit("/")
  wait(500ms)
  before = opacities_across(tab)
  wait(7s)
  expect before.any(opacity => opacity > 0) and opacities_across(tab) == before
}

fn opacities_across(tab: BrowserTab) -> List<Int> {
  List.filled_by(30, i => opacity_at(tab, Vector { x: 30.0 * F64(i + 1), y: 500.0 }))
}

test "a trial's look shows each scrap for just its step's time, and the reveal just its track" {
  set_time_limit(120s)
  played = trial_after("RRRRRR")
  tab = open_page(played)
  scraps = trial.deal(played.number, played.round, 11).scraps
  tab.click("Look again")
  var seen = Set<Int>()
  for _ in 0..76 {
    wait(100ms)
    now = seconds_into_look(tab)
    for index, it in scraps {
      progress = it.progress(now)
      if 0.25 < progress < 0.75 {
        expect opacity_at(tab, it.place_at(progress)) > 120
        seen.add(index)
      }

      // It would still show then, if it had its usual time.
      if 1.25 < progress < 1.6 { expect opacity_at(tab, it.place_at(1.0)) == 0 }
    }
  }

  expect seen.size == 12
  answer(tab)
  tab.click(tracks_switch)
  wait(200ms)
  for it in scraps {
    beyond = played.yard_in(played.round).weather.wind.carry(it.place_at(1.0), 0.2)
    expect opacity_at(tab, it.place_at(0.5)) > 200 and opacity_at(tab, beyond) < 100
  }
}

// Each eye has a pin with the wrong spin, and the other pins stand on tracks, the hat's among them.
fn with_pins_in_the_way(take played: Game) -> Game {
  yard = played.yard_in(played.round)
  hat = yard.scraps.first_where(it => it.kind == :hat) else panic("no hat")
  on_eyes = yard.weather.eyes.map(eye => Pin { place: eye.place, spin: eye.spin.reversed() })
  on_tracks = [hat, yard.scraps[0]].map(it => Pin { place: it.place_at(0.5), spin: :clockwise })
  var pinned = played
  for it in on_eyes + on_tracks { expect pinned.change_pins(:add(it)) }
  expect pinned.reveal()
  pinned
}

// Only a track is so near to pure straw, or to the hat's red. A pin's coral is greener than that.
fn has_track_at(tab: BrowserTab, place: Vector) -> Bool {
  target = pixel(tab, place)
  color = tab.color_at(yard_canvas(), target.x, target.y)
  is_straw = (color.g - 216).abs() < 12 and (color.b - 102).abs() < 12
  is_red = (color.g - 106).abs() < 12 and (color.b - 85).abs() < 12
  color.a > 240 and color.r > 240 and (is_straw or is_red)
}

fn shows_whole_track(tab: BrowserTab, shown: Scrap) -> Bool {
  shown.track.all(place => has_track_at(tab, place))
}

test "on a phone at step 11, all 12 tracks show from end to end, and so does each eye" {
  set_time_limit(240s)
  (number, is_looking_back) = (each(21, 4), each(false, true))
  var played = with_pins_in_the_way(trial_after("RRRRRR", number: number))
  (round, yard) = (played.round, played.yard_in(played.round))
  expect played.step_in(round) == 11 and yard.scraps.size == 12 and yard.weather.eyes.size > 0
  if is_looking_back {
    played.go_on()
    play_on(edit played, "MMMMM")
  }

  tab = open_page(played)
  tab.resize(390, 844, pixel_ratio: 2.5)
  if is_looking_back { tab.click("Yard {round + 1}, step 11, misread") }
  tab.click(tracks_switch)
  wait(2s)
  for it in yard.scraps { expect shows_whole_track(tab, it) }
  for eye in yard.weather.eyes { expect paint_at(tab, eye.place) == paint_for(eye.spin) }

  // With the switch off again, the pins are back on top.
  tab.click(tracks_switch)
  wait(200ms)
  for eye in yard.weather.eyes {
    expect paint_at(tab, eye.place + Vector { x: -17.0 }) == paint_for(eye.spin.reversed())
  }
}

test "on a phone, each eye shows its spin between hundreds of tracks, and hides none of them" {
  set_time_limit(240s)
  played = with_pins_in_the_way(game_at(wind_number, each(0, 1)))
  yard = played.yard_in(played.round)
  tab = open_page(played)
  tab.resize(390, 844, pixel_ratio: 2.5)
  tab.click(tracks_switch)
  wait(2s)
  for eye in yard.weather.eyes {
    near = yard.scraps.filter(it => it.place_at(0.5).distance_to(eye.place) < 60.0)
    expect not near.is_empty() and near.all(it => shows_whole_track(tab, it))

    // These places spiral out over the marker.
    paints = List.filled_by(40, i => paint_at(tab, eye.place + Vector.polar(2.4 * F64(i), F64(i))))
    expect paints.count(it => it == paint_for(eye.spin)) >= 12
  }
}
