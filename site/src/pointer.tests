// Drawing a stroke, and what drops one that's half drawn.
import test_tabs { becomes_true, css, open_tab, wait }
import ./page_helpers {
  clearing, cords_add_up, drag, empty_tab, hold, joints_of_pole, link_to_mast, points_in,
}

with test_tabs

// Strokes.

test "a stroke becomes a pole where it was drawn, on a screen of any size" {
  set_time_limit(2m)
  tab = empty_tab()
  tab.resize(each(390, 1400), 900)
  drag(tab, [(300, 520), (300, 320)])
  joints = joints_of_pole(tab, 0)
  expect joints.size == 11
  expect joints[0].distance_to(Vector(300.0, 520.0)) < 3.0
  expect joints[10].distance_to(Vector(300.0, 320.0)) < 3.0
}

test "two strokes that cross are pegged, clipped and covered" {
  set_time_limit(2m)
  tab = empty_tab()
  drag(tab, [(200, 520), (500, 120)])
  drag(tab, [(500, 520), (200, 120)])
  expect tab.count(css(".peg")) == 2
  expect points_in(tab, ".clip", "points")[0].distance_to(Vector(350.0, 320.0)) < 2.0
  wait(8s)
  expect tab.count(css(".cloth")) == 1 and tab.count(css(".door")) == 1
  expect tab.has_text(css(".news"), "no cords at all") and tab.count(css(".cord")) == 0
}

test "a ridge that's laid on two tents is clipped to both, and covers the space between them" {
  set_time_limit(3m)
  tab = empty_tab()
  drag(tab, [(200, 520), (320, 300), (440, 520)])
  drag(tab, [(520, 520), (640, 300), (760, 520)])
  drag(tab, [(240, 305), (720, 305)])
  expect tab.count(css(".clip")) == 2
  expect becomes_true(20s, () => tab.count(css(".cloth")) == 3)
}

test "a tiny stroke is refused with a reason, and a click draws nothing" {
  set_time_limit(2m)
  tab = empty_tab()
  drag(tab, [(300, 300)])
  expect tab.count(css(".toast")) == 0
  drag(tab, [(300, 300), (325, 300)])
  expect tab.has_text(css(".toast"), "too short") and tab.count(css(".pole")) == 0
}

test "a drawing that's near both limits is pitched, and one more pole is refused" {
  set_time_limit(3m)
  tab = empty_tab()
  drag(tab, List.filled_by(7, i => (200 + i % 2 * 500, 230 + i * 25)))
  drag(tab, List.filled_by(12, i => (240 + i * 38, 180 + i % 2 * 250)))
  drag(tab, [(100, 520), (100, 100)])
  expect tab.has_text(css(".toast"), "isn't enough pole")
  expect tab.count(css(".pole")) == 2 and tab.count(css(".clip")) == 66
  wait(2s)
  tab.click("Snip tightest")
  wait(2s)
  expect cords_add_up(tab) and tab.count(css(".cloth")) > 50
}

test "while a line is drawn, the poles show where it will cross them" {
  set_time_limit(2m)
  tab = open_tab("/")
  tab.click("Heart")
  drawn = joints_of_pole(tab, 0)
  wait(300ms)
  expect joints_of_pole(tab, 0) != drawn
  hold(tab, [(100, 520), (100, 320)])
  expect joints_of_pole(tab, 0) == drawn
}

test "a finger can start a stroke on the fabric, which vanishes from under it" {
  set_time_limit(2m)
  tab = empty_tab()
  drag(tab, [(200, 520), (500, 120)])
  drag(tab, [(500, 520), (200, 120)])
  expect becomes_true(10s, () => tab.count(css(".cloth")) == 1)
  wait(1s)
  tab.finger_down(clearing, 350.0, 400.0)
  tab.finger_move(clearing, 650.0, 400.0)
  tab.finger_up()
  expect tab.texts(css("dd"))[1] == "13.0 m"
}

// What drops a stroke, and what doesn't.

test "Escape drops a stroke that's half drawn" {
  set_time_limit(2m)
  tab = empty_tab()
  hold(tab, [(300, 520), (300, 320)])
  expect tab.count(css(".wet-ink")) == 1
  tab.press("escape")
  tab.point_at(clearing, 400.0, 300.0)
  tab.pointer_up()
  expect tab.count(css(".wet-ink")) == 0 and tab.count(css(".pole")) == 0
}

test "a stroke is dropped when the window loses the focus" {
  set_time_limit(2m)
  tab = empty_tab()
  hold(tab, [(300, 520), (300, 320)])
  expect tab.count(css(".wet-ink")) == 1
  tab.hide()
  tab.show()
  tab.pointer_up()
  expect tab.count(css(".wet-ink")) == 0 and tab.count(css(".pole")) == 0
}

test "Back drops a stroke that was begun on a friend's tent" {
  set_time_limit(2m)
  tab = empty_tab()
  tab.visit(link_to_mast)
  hold(tab, [(500, 520), (500, 320)])
  expect tab.count(css(".wet-ink")) == 1
  tab.back()
  tab.pointer_up()
  expect tab.count(css(".wet-ink")) == 0 and tab.count(css(".pole")) == 0
}

test "a half-drawn stroke outlasts the Undo of a color, but not of a pole" {
  set_time_limit(2m)
  tab = empty_tab()
  drag(tab, [(300, 520), (300, 320)])
  tab.click("Lime")
  hold(tab, [(500, 520), (500, 320)])
  tab.press("ctrl+z")
  expect tab.count(css(".wet-ink")) == 1
  tab.press("ctrl+z")
  tab.pointer_up()
  expect tab.count(css(".wet-ink")) == 0 and tab.count(css(".pole")) == 0
}

test "a stroke is dropped when the browser cancels its own finger" {
  set_time_limit(2m)
  tab = empty_tab()
  tab.finger_down(clearing, 300.0, 520.0)
  tab.finger_move(clearing, 300.0, 320.0)
  expect tab.count(css(".wet-ink")) == 1
  tab.cancel_touch()
  expect tab.count(css(".wet-ink")) == 0 and tab.count(css(".pole")) == 0
}

test "a stroke goes on when the browser cancels another pointer, or the sound is muted" {
  set_time_limit(2m)
  tab = empty_tab()
  hold(tab, [(300, 520), (300, 420)])
  if each(true, false) {
    tab.finger_down(clearing, 600.0, 400.0)
    tab.cancel_touch()
  } else {
    tab.press("m")
  }

  tab.point_at(clearing, 300.0, 320.0)
  tab.pointer_up()
  expect tab.texts(css("dd"))[1] == "2.0 m"
}
