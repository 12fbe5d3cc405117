// Presses that aren't meant as shoves.
import random
import test_tabs { BrowserTab, css, wait }
import ./player {
  Phone, Shover, open_muted, open_service, outcome, pins, run_out, save_ledger, shove, standing,
  tips,
}

with test_tabs

test "for half a second after \"Next service\", a key can begin a try and a pointer can't" {
  set_time_limit(120s)
  shover = each(Shover.all)
  tab = open_service()
  tab.set_frame_rate(1)
  tab.click(css("summary"))
  for i, pause in [0ms, 150ms, 499ms, 500ms, 501ms, 1s] {
    save_ledger(tab, run_out(1))
    match (i + Int(shover)) % 3 {
      0 => tab.tap("Next service")
      1 => tab.click("Next service")
      else => tab.press_in("Next service", "enter")
    }

    wait(pause)

    // A pointer's press lasts past the half second, since what counts is when it begins.
    shover.press(tab, if shover.is_by_pointer { 1s } else { 0s })
    wait(5s)
    tries = if shover.is_by_pointer and pause <= 500ms { 0 } else { 1 }
    expect standing(tab) == "Service 2, order 1 of 5: {24 - tries} shoves left"
    expect pins(tab).size == tries
  }
}

test "the mouse can begin a try straight after \"Next order\"" {
  tab = open_service()
  shove(tab, 600ms)
  tab.click("Next order")
  wait(150ms)
  Shover.mouse.press(tab, 110ms)
  wait(5s)
  expect tips(tab) == ["Try 1: 0.10 s"]
  expect standing(tab) == "Service 1, order 2 of 5: 22 shoves left"
}

// A path is in pixels from where the finger touched.
fn touch_along(tab: BrowserTab, path: [(F64, F64)], time: Duration) {
  tab.finger_down("Hold to wind", 100.0, 25.0)
  for (x, y) in path { tab.finger_move("Hold to wind", 100.0 + x, 25.0 + y) }
  wait(time)
  tab.finger_up()
  wait(5s)
}

test "on a phone, a swipe from the wind button costs no shove, and a wobble still shoves" {
  set_time_limit(120s)
  phone = each(Phone.all)
  tab = open_muted(has_touch_screen: true)
  tab.set_frame_rate(2)
  tab.resize(phone.width, phone.height)
  tab.tap("Service")
  touch_along(tab, [(0.0, -200.0)], 200ms)
  touch_along(tab, [(60.0, 0.0), (0.0, 0.0)], 600ms)
  expect standing(tab) == "Service 1, order 1 of 5: 24 shoves left" and pins(tab) == []
  touch_along(tab, [(30.0, 0.0)], 600ms)
  expect tab.texts(css(".victory h3, .shoves")) == ["Served in 1 try", "23 shoves left"]
}

test "a mouse can go as far as it likes" {
  tab = open_muted()
  tab.set_frame_rate(2)
  tab.resize(1280, 800)
  tab.point_at("Hold to wind", 100.0, 25.0)
  tab.pointer_down()
  tab.point_at("Hold to wind", 100.0, -175.0)
  wait(1200ms)
  tab.pointer_up()
  wait(5s)
  expect outcome(tab) == "Butter side up! You held for 1.20 s." and pins(tab) == ["1"]
  expect tab.count(css(".victory .earned")) == 3
}

test "a touch is a try just if its finger is never more than 40 px from where it touched" {
  set_time_limit(120s)
  tab = open_muted(has_touch_screen: true)
  tab.set_frame_rate(1)
  tab.resize(Phone.upright.width, Phone.upright.height)
  var rng = random.new(1), tries = 0
  var paths: List<List<(Int, Int)>> = [[(40, 0)], [(41, 0)], [(-24, -32)], [(-29, -29)], [(0, -41)]]
  for _ in 0..12 {
    paths.push(List.filled_by(1 + rng.below(3), _ => (rng.below(81) - 40, rng.below(61) - 40)))
  }

  for path in paths {
    touch_along(tab, path.map(((x, y)) => (F64(x), F64(y))), 300ms)
    if path.all(((x, y)) => x * x + y * y <= 40 * 40) { tries += 1 }
    expect pins(tab).size == tries
  }

  expect 5 <= tries <= paths.size - 5
}

test "a swipe unwinds at once, and only a wind that its own finger began" {
  set_time_limit(120s)
  tab = open_muted(has_touch_screen: true)
  tab.set_frame_rate(2)
  tab.finger_down("Hold to wind", 100.0, 25.0)
  tab.finger_move("Hold to wind", 100.0, -25.0)
  expect tab.texts(css(".caption")) == ["Hold to wind"]

  // The finger that swiped is still down, and goes on moving. A third touches far from the second.
  is_by_space = each(true, false)
  if is_by_space {
    tab.key_down("space")
  } else {
    tab.finger_down("Hold to wind", 200.0, 25.0, finger: 2)
  }

  wait(400ms)
  tab.finger_move("Hold to wind", 100.0, -100.0)
  tab.finger_up()
  tab.finger_down("Hold to wind", 20.0, 25.0, finger: 3)
  if not is_by_space { tab.finger_move("Hold to wind", 230.0, 25.0, finger: 2) }
  wait(405ms)
  if is_by_space { tab.key_up("space") } else { tab.finger_up(finger: 2) }
  tab.finger_up(finger: 3)
  wait(5s)
  expect outcome(tab) == "Butter side down. You held for 0.80 s." and pins(tab) == ["1"]
}
