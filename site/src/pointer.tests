import random
import test_tabs { BrowserTab, becomes_true, css, open_tab, wait }
import ./page_helpers {
  clearing, come_to_rest, cords_add_up, cords_in, drag, empty_tab, expect_to_show, hold,
  joints_of_pole, link_to_mast, play, points_in, quiet_tab, sight_of,
}

with test_tabs

test "a stroke becomes a pole where it was drawn, on a screen of any size" {
  set_time_limit(2m)
  tab = empty_tab()
  tab.resize(each(390, 1400), 900)
  drag(tab, [(300, 520), (300, 320)])
  joints = joints_of_pole(tab, 0)
  expect joints.size == 11
  expect joints[0].distance_to(Vector(300.0, 520.0)) < 3.0
  expect joints[10].distance_to(Vector(300.0, 320.0)) < 3.0
}

test "two strokes that cross are pegged, clipped and covered" {
  set_time_limit(2m)
  tab = empty_tab()
  drag(tab, [(200, 520), (500, 120)])
  drag(tab, [(500, 520), (200, 120)])
  expect tab.count(css(".peg")) == 2
  expect points_in(tab, ".clip", "points")[0].distance_to(Vector(350.0, 320.0)) < 2.0
  wait(8s)
  expect tab.count(css(".cloth")) == 1 and tab.count(css(".door")) == 1
  expect tab.has_text(css(".news"), "no cords at all") and tab.count(css(".cord")) == 0
}

test "a tiny stroke is refused with a reason, and a click draws nothing" {
  set_time_limit(2m)
  tab = empty_tab()
  drag(tab, [(300, 300)])
  expect tab.count(css(".toast")) == 0
  drag(tab, [(300, 300), (325, 300)])
  expect tab.has_text(css(".toast"), "too short") and tab.count(css(".pole")) == 0
}

test "Escape drops a stroke that's half drawn" {
  set_time_limit(2m)
  tab = empty_tab()
  hold(tab, [(300, 520), (300, 320)])
  expect tab.count(css(".wet-ink")) == 1
  tab.press("escape")
  tab.point_at(clearing, 400.0, 300.0)
  tab.pointer_up()
  expect tab.count(css(".wet-ink")) == 0 and tab.count(css(".pole")) == 0
}

test "Back drops a stroke that was begun on a friend's tent" {
  set_time_limit(2m)
  tab = empty_tab()
  tab.visit(link_to_mast)
  hold(tab, [(500, 520), (500, 320)])
  expect tab.count(css(".wet-ink")) == 1
  tab.back()
  tab.pointer_up()
  expect tab.count(css(".wet-ink")) == 0 and tab.count(css(".pole")) == 0
}

test "a half-drawn stroke outlasts the Undo of a color, but not of a pole" {
  set_time_limit(2m)
  tab = empty_tab()
  drag(tab, [(300, 520), (300, 320)])
  tab.click("Lime")
  hold(tab, [(500, 520), (500, 320)])
  tab.press("ctrl+z")
  expect tab.count(css(".wet-ink")) == 1
  tab.press("ctrl+z")
  tab.pointer_up()
  expect tab.count(css(".wet-ink")) == 0 and tab.count(css(".pole")) == 0
}

test "a second finger drops the first one's stroke" {
  set_time_limit(2m)
  tab = empty_tab()
  tab.finger_down(clearing, 300.0, 520.0)
  tab.finger_move(clearing, 300.0, 420.0)
  expect tab.count(css(".wet-ink")) == 1
  tab.finger_down(clearing, 600.0, 400.0, finger: 2)
  expect tab.count(css(".wet-ink")) == 0
  tab.finger_up(finger: 2)
  tab.finger_move(clearing, 300.0, 320.0)
  tab.finger_up()
  expect tab.count(css(".pole")) == 0
}

test "a pinch on a phone leaves a snipped Heart as it is, and one finger then draws" {
  set_time_limit(2m)
  tab = quiet_tab()
  tab.resize(390, 800)
  play(tab, ["Heart", "Snip tightest"])
  snipped = sight_of(tab)
  expect snipped.cords.size == 4
  tab.finger_down(clearing, 440.0, 300.0)
  tab.finger_down(clearing, 520.0, 300.0, finger: 2)
  tab.finger_move(clearing, 290.0, 300.0)
  tab.finger_move(clearing, 670.0, 300.0, finger: 2)
  for finger in each([1, 2], [2, 1]) { tab.finger_up(finger: finger) }
  expect_to_show(tab, snipped)
  expect_to_show(open_tab("/"), snipped)

  // The last step is still the snip.
  tab.click("Undo")
  expect cords_in(tab) == [1, 2, 3, 4, 5]
  tab.finger_down(clearing, 120.0, 520.0)
  tab.finger_move(clearing, 120.0, 300.0)
  tab.finger_up()
  expect tab.count(css(".pole")) == 4
}

// Each is on a cord or a pole of the Heart, so that some tool would do something there.
const places_on_heart = [(178.0, 345.0), (400.0, 325.0), (600.0, 270.0), (480.0, 490.0)]

test "with any tool, once two fingers are on the picture, none does anything until all have lifted" {
  set_time_limit(5m)
  tab = quiet_tab()
  play(tab, ["Heart", "Gust"])
  (seed, key) = each((0, "d"), (1, "e"), (2, "s"), (3, "t"))
  tab.press(key)
  var rng = random.new(seed)
  for (x, y) in places_on_heart {
    before = sight_of(tab)
    tab.finger_down(clearing, x, y)
    tab.finger_down(clearing, 800.0, 550.0, finger: 2)
    var down: List<Int> = [1, 2]

    // Fingers come and go. Only a lone one moves, or the zoom would carry these places off the
    // screen.
    for _ in 0..8 {
      finger = 1 + rng.below(3)
      (to_x, to_y) = places_on_heart[rng.below(4)]
      if not down.has(finger) {
        tab.finger_down(clearing, to_x, to_y, finger: finger)
        down.push(finger)
      } else if down.size > 1 {
        tab.finger_up(finger: finger)
        down.retain(other => other != finger)
      } else {
        tab.finger_move(clearing, to_x - 50.0, to_y + 5.0, finger: finger)
      }

      expect tab.count(css(".wet-ink, .grip, .aimed-at")) == 0
    }

    for finger in down { tab.finger_up(finger: finger) }
    come_to_rest(tab)
    expect_to_show(tab, before)
  }
}

// Spreads two fingers on the picture, and returns how much that zoomed the page.
fn pinch(tab: BrowserTab) -> F64 {
  width = tab.bounding_box(clearing).width
  tab.finger_down(clearing, 440.0, 300.0)
  tab.finger_down(clearing, 520.0, 300.0, finger: 2)
  tab.finger_move(clearing, 140.0, 300.0)
  tab.finger_move(clearing, 820.0, 300.0, finger: 2)
  zoom = tab.bounding_box(clearing).width / width
  for finger in [1, 2] { tab.finger_up(finger: finger) }
  zoom
}

test "a pinch zooms the page, unless a mouse is dragging on the picture" {
  set_time_limit(2m)
  tab = empty_tab()
  tab.resize(390, 800)
  hold(tab, [(300, 520), (300, 420)])
  expect pinch(tab) == 1.0
  tab.point_at(clearing, 300.0, 320.0)
  tab.pointer_up()
  expect tab.texts(css("dd"))[1] == "2.0 m"
  expect pinch(tab) > 1.5 and tab.count(css(".pole")) == 1
}

test "fingers that are lifted outside the picture don't keep the next one from drawing" {
  set_time_limit(2m)
  tab = empty_tab()
  tab.finger_down(clearing, 300.0, 520.0)
  tab.finger_move(clearing, 300.0, 320.0)

  // This lands on the wet ink, which vanishes from under it.
  tab.finger_down(clearing, 300.0, 420.0, finger: 2)
  tab.finger_up()
  tab.finger_move(clearing, 300.0, -40.0, finger: 2)
  if each(true, false) { tab.finger_up(finger: 2) } else { tab.cancel_touch() }
  tab.finger_down(clearing, 600.0, 520.0)
  tab.finger_move(clearing, 600.0, 400.0)
  tab.finger_up()
  expect tab.texts(css("dd"))[1] == "1.2 m"
}

test "a stroke goes on when the browser cancels another pointer, or the sound is muted" {
  set_time_limit(2m)
  tab = empty_tab()
  hold(tab, [(300, 520), (300, 420)])
  if each(true, false) {
    tab.finger_down(clearing, 600.0, 400.0)
    tab.cancel_touch()
  } else {
    tab.press("m")
  }

  tab.point_at(clearing, 300.0, 320.0)
  tab.pointer_up()
  expect tab.texts(css("dd"))[1] == "2.0 m"
}

test "a stroke is dropped when the browser cancels its own finger" {
  set_time_limit(2m)
  tab = empty_tab()
  tab.finger_down(clearing, 300.0, 520.0)
  tab.finger_move(clearing, 300.0, 320.0)
  expect tab.count(css(".wet-ink")) == 1
  tab.cancel_touch()
  expect tab.count(css(".wet-ink")) == 0 and tab.count(css(".pole")) == 0
}

test "while a line is drawn, the poles show where it will cross them" {
  set_time_limit(2m)
  tab = open_tab("/")
  tab.click("Heart")
  drawn = joints_of_pole(tab, 0)
  wait(300ms)
  expect joints_of_pole(tab, 0) != drawn
  hold(tab, [(100, 520), (100, 320)])
  expect joints_of_pole(tab, 0) == drawn
}

test "a tugged mast bends, and springs back past upright when it's let go" {
  set_time_limit(2m)
  tab = empty_tab()
  drag(tab, [(300, 520), (300, 220)])
  tab.click("Tug")
  hold(tab, [(300, 220), (450, 270)])
  wait(1s)
  expect joints_of_pole(tab, 0)[15].x > 430.0
  if each(false, true) { tab.press("escape") } else { tab.pointer_up() }
  wait(450ms)  // This is about how long it takes to swing across.
  expect joints_of_pole(tab, 0)[15].x < 280.0 and tab.count(css(".pole")) == 1
}

test "clearing the tent or rigging it in the middle of a tug lets go of it" {
  set_time_limit(2m)
  tab = empty_tab()
  drag(tab, [(300, 520), (300, 220)])
  tab.click("Tug")
  hold(tab, [(300, 220), (450, 270)])
  expect tab.count(css(".grip")) == 1
  (key, poles_left) = each(("n", 0), ("r", 1))
  tab.press(key)
  tab.point_at(clearing, 600.0, 300.0)
  expect tab.count(css(".grip")) == 0
  tab.pointer_up()
  wait(200ms)
  expect tab.count(css(".grip")) == 0 and tab.count(css(".pole")) == poles_left
}

test "a drawing that's near both limits is pitched, and one more pole is refused" {
  set_time_limit(3m)
  tab = empty_tab()
  drag(tab, List.filled_by(7, i => (200 + i % 2 * 500, 230 + i * 25)))
  drag(tab, List.filled_by(12, i => (240 + i * 38, 180 + i % 2 * 250)))
  drag(tab, [(100, 520), (100, 100)])
  expect tab.has_text(css(".toast"), "isn't enough pole")
  expect tab.count(css(".pole")) == 2 and tab.count(css(".clip")) == 66
  wait(2s)
  tab.click("Snip tightest")
  wait(2s)
  expect cords_add_up(tab) and tab.count(css(".cloth")) > 50
}

test "a finger can start a stroke on the fabric, which vanishes from under it" {
  set_time_limit(2m)
  tab = empty_tab()
  drag(tab, [(200, 520), (500, 120)])
  drag(tab, [(500, 520), (200, 120)])
  expect becomes_true(10s, () => tab.count(css(".cloth")) == 1)
  wait(1s)
  tab.finger_down(clearing, 350.0, 400.0)
  tab.finger_move(clearing, 650.0, 400.0)
  tab.finger_up()
  expect tab.texts(css("dd"))[1] == "13.0 m"
}

test "a ridge that's laid on two tents is clipped to both, and covers the space between them" {
  set_time_limit(3m)
  tab = empty_tab()
  drag(tab, [(200, 520), (320, 300), (440, 520)])
  drag(tab, [(520, 520), (640, 300), (760, 520)])
  drag(tab, [(240, 305), (720, 305)])
  expect tab.count(css(".clip")) == 2
  expect becomes_true(20s, () => tab.count(css(".cloth")) == 3)
}
