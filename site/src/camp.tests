// Playing with a tent on the page: snips, tugs and gusts.
import test_tabs { BrowserTab, css, open_tab, wait }
import ./page_helpers {
  clearing, come_to_rest, cords_add_up, drag, empty_tab, hold, joints_of_pole, link_from, points_in,
}
import ./segment { Segment }

with test_tabs

// A fishing rod, whose tip is at (450, 280). One cord is enough to hold it.
fn rod_tab() -> BrowserTab {
  tab = empty_tab()
  drag(tab, [(400, 520), (403, 460), (413, 400), (429, 340), (450, 280)])
  wait(3s)
  expect tab.count(css(".cord")) == 1 and tab.has_text(css(".news"), "It stands.")
  tab
}

fn tip_stray(tab: BrowserTab) -> F64 {
  (joints_of_pole(tab, 0).last() else panic("there's no pole")).distance_to(Vector(450.0, 280.0))
}

fn middle_of_cord(tab: BrowserTab) -> (Int, Int) {
  ends = points_in(tab, ".cord-line", "points")
  middle = ends[0].blend(ends[1], 0.5)
  (middle.x.to_int_clamped(), middle.y.to_int_clamped())
}

// Snips.

test "a click snips a cord, the pole springs away, and rigging again brings it back" {
  set_time_limit(2m)
  tab = rod_tab()
  expect points_in(tab, ".cord-line", "points").first() == joints_of_pole(tab, 0).last()
  expect tip_stray(tab) < 10.0 and tab.is_disabled("Rig again")

  drag(tab, [middle_of_cord(tab)])
  expect tab.count(css(".cord")) == 0 and cords_add_up(tab)
  expect tab.has_text(css(".news"), "arguing") and tab.is_disabled("Snip tightest")
  wait(8s)
  expect tab.has_text(css(".news"), "agreed") and tab.count(css(".cord")) == 0

  // The rod is 246 cm long and its peg leans by 1 in 20, so its tip is now at (412, 274).
  expect tab.texts(css("dd")) == ["2.5 m", "2.5 m", "38 cm"]

  tab.click("Rig again")
  wait(3s)
  expect tip_stray(tab) < 10.0 and cords_add_up(tab)
}

test "a cord lights up while the pointer is near it" {
  set_time_limit(2m)
  tab = rod_tab()
  (x, y) = middle_of_cord(tab)
  tab.point_at(clearing, F64(x + 4), F64(y))
  expect tab.count(css(".aimed-at")) == 1
  drag(tab, [(100, 100)])
  expect tab.count(css(".aimed-at")) == 0 and tab.count(css(".cord")) == 1
}

test "the scissors cut a cord that they're swept across, and never draw" {
  set_time_limit(2m)
  tab = rod_tab()
  (x, y) = middle_of_cord(tab)
  tab.click("Snip")
  drag(tab, [(100, 100), (200, 400)])
  expect tab.count(css(".cord")) == 1
  drag(tab, [(x + 60, y - 60), (x - 60, y + 60), (x + 60, y - 60)])
  expect tab.count(css(".cord")) == 0 and tab.count(css(".pole")) == 1 and cords_add_up(tab)
}

test "a slow sweep cuts a cord that it starts right beside" {
  set_time_limit(2m)
  tab = rod_tab()
  (x, y) = middle_of_cord(tab)
  tab.click("Snip")
  drag(tab, [(x + 2, y - 2), (x - 2, y + 2), (x - 30, y + 30)])
  expect tab.count(css(".cord")) == 0
}

test "a cord's button snips just that cord, and stops the rigging partway" {
  set_time_limit(2m)
  tab = open_tab("/")
  wait(1400ms)
  tab.focus("Snip cord 2")
  expect tab.count(css(".aimed-at")) == 1
  tab.press("enter")
  wait(1s)
  expect [1, 2, 3, 4].map(id => tab.is_visible("Snip cord {id}")) == [true, false, true, false]
  expect cords_add_up(tab)
  tab.press("x")
  expect tab.texts(css(".tally")) == ["1 in use + 23 in the bag"]
}

test "no cord of the next tent lights up for one that was snipped from the bag" {
  tab = open_tab("/")
  wait(600ms)
  tab.press_in("Snip cord 1", "enter")
  tab.click("Heart")
  wait(600ms)
  expect tab.count(css(".cord")) == 1 and tab.count(css(".aimed-at")) == 0
}

test "the whale's tightest cord goes with a twang that startles the camper, and then fades" {
  set_time_limit(2m)
  tab = open_tab("/")
  tab.set_frame_rate(20)
  wait(8s)
  expect tab.count(css(".is-proud")) == 1
  tab.click("Snip tightest")
  expect tab.texts(css(".burst text")) == ["TWANNNG!"] and tab.count(css(".is-startled")) == 1
  wait(3s)
  expect tab.count(css(".burst")) == 0 and tab.count(css(".is-startled")) == 0
}

// Tugs and gusts.

test "a tugged mast bends, and springs back past upright when it's let go" {
  set_time_limit(2m)
  tab = empty_tab()
  drag(tab, [(300, 520), (300, 220)])
  tab.click("Tug")
  hold(tab, [(300, 220), (450, 270)])
  wait(1s)
  expect joints_of_pole(tab, 0)[15].x > 430.0
  if each(false, true) { tab.press("escape") } else { tab.pointer_up() }
  wait(450ms)  // This is about how long it takes to swing across.
  expect joints_of_pole(tab, 0)[15].x < 280.0 and tab.count(css(".pole")) == 1
}

test "taking hold of a pole at a knot doesn't snip the cord" {
  set_time_limit(2m)
  tab = rod_tab()
  tab.click("Tug")
  drag(tab, [(450, 280)])
  expect tab.count(css(".cord")) == 1
}

test "a grab that Escape drops counts as play, but is no step" {
  set_time_limit(2m)
  tab = empty_tab()
  drag(tab, [(300, 520), (300, 220)])
  come_to_rest(tab)
  plain = link_from(tab)
  expect not plain.has('-')
  tab.click("Tug")
  hold(tab, [(300, 220)])
  tab.press("escape")
  tab.pointer_up()
  come_to_rest(tab)
  expect link_from(tab).starts_with("{plain}-resting-")
  tab.click("Undo")
  expect tab.count(css(".pole")) == 0
}

test "clearing the tent or rigging it in the middle of a tug lets go of it" {
  set_time_limit(2m)
  tab = empty_tab()
  drag(tab, [(300, 520), (300, 220)])
  tab.click("Tug")
  hold(tab, [(300, 220), (450, 270)])
  expect tab.count(css(".grip")) == 1
  (key, poles_left) = each(("n", 0), ("r", 1))
  tab.press(key)
  tab.point_at(clearing, 600.0, 300.0)
  expect tab.count(css(".grip")) == 0
  tab.pointer_up()
  wait(200ms)
  expect tab.count(css(".grip")) == 0 and tab.count(css(".pole")) == poles_left
}

test "a gust bends a mast to the right, and then dies away" {
  set_time_limit(2m)
  tab = empty_tab()
  drag(tab, [(300, 520), (300, 320)])
  wait(1s)
  tab.click("Gust")
  wait(1200ms)
  expect joints_of_pole(tab, 0)[10].x > 320.0 and tab.is_disabled("Gust")
  wait(4s)
  expect joints_of_pole(tab, 0)[10].x.is_near(300.0, 2.0) and not tab.is_disabled("Gust")
}

test "the fabric and the clips go with the poles when a gust bends them" {
  tab = open_tab("/")
  tab.click("Heart")
  as_drawn = joints_of_pole(tab, 0)
  wait(10s)
  tab.click("Gust")
  wait(1200ms)
  joints = joints_of_pole(tab, 0)
  expect joints[28].distance_to(as_drawn[28]) > 30.0
  expect points_in(tab, "#panel-0 + .cloth", "points").has(joints[28])

  // The second clip is where the arrow crosses the first pole.
  clip = points_in(tab, ".peg + .clip + .clip-face + .clip", "points")[0]
  expect any i in 1..joints.size {
    Segment { from: joints[i - 1], to: joints[i] }.distance_to(clip) < 0.2
  }
}

// Starting again.

test "New tent hands back the pencil" {
  set_time_limit(2m)
  tab = rod_tab()
  tab.click("Snip")
  tab.click("New tent")
  drag(tab, [(300, 520), (300, 320)])
  expect tab.count(css(".pole")) == 1
}

test "Pitch afresh is off in an empty picture" {
  tab = open_tab("/")
  expect tab.is_enabled("Pitch afresh")
  tab.click("New tent")
  expect tab.is_disabled("Pitch afresh")
}
