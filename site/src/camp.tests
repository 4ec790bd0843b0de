import test_tabs { BrowserTab, becomes_true, css, open_tab, wait }
import ./page_helpers {
  clearing, come_to_rest, cords_add_up, cords_in, drag, dye_in, empty_tab, expect_to_show, hold,
  joints_of_pole, play, points_in, quiet_tab, sight_of,
}

with test_tabs

// A fishing rod, whose tip is at (450, 280). One cord is enough to hold it.
fn rod_tab() -> BrowserTab {
  tab = empty_tab()
  drag(tab, [(400, 520), (403, 460), (413, 400), (429, 340), (450, 280)])
  wait(3s)
  expect tab.count(css(".cord")) == 1 and tab.has_text(css(".news"), "It stands.")
  tab
}

fn tip_stray(tab: BrowserTab) -> F64 {
  (joints_of_pole(tab, 0).last() else panic("there's no pole")).distance_to(Vector(450.0, 280.0))
}

fn middle_of_cord(tab: BrowserTab) -> (Int, Int) {
  ends = points_in(tab, ".cord-line", "points")
  middle = ends[0].blend(ends[1], 0.5)
  (middle.x.to_int_clamped(), middle.y.to_int_clamped())
}

test "a click snips a cord, the pole springs away, and rigging again brings it back" {
  set_time_limit(2m)
  tab = rod_tab()
  expect points_in(tab, ".cord-line", "points").first() == joints_of_pole(tab, 0).last()
  expect tip_stray(tab) < 10.0 and tab.is_disabled("Rig again")

  drag(tab, [middle_of_cord(tab)])
  expect tab.count(css(".cord")) == 0 and cords_add_up(tab)
  expect tab.has_text(css(".news"), "arguing") and tab.is_disabled("Snip tightest")
  wait(8s)
  expect tab.has_text(css(".news"), "agreed") and tab.count(css(".cord")) == 0

  // The rod is 246 cm long and its peg leans by 1 in 20, so its tip is now at (412, 274).
  expect tab.texts(css("dd")) == ["2.5 m", "2.5 m", "38 cm"]

  tab.click("Rig again")
  wait(3s)
  expect tip_stray(tab) < 10.0 and cords_add_up(tab)
}

test "a cord lights up while the pointer is near it" {
  set_time_limit(2m)
  tab = rod_tab()
  (x, y) = middle_of_cord(tab)
  tab.point_at(clearing, F64(x + 4), F64(y))
  expect tab.count(css(".aimed-at")) == 1
  drag(tab, [(100, 100)])
  expect tab.count(css(".aimed-at")) == 0 and tab.count(css(".cord")) == 1
}

test "the scissors cut a cord that they're swept across, and never draw" {
  set_time_limit(2m)
  tab = rod_tab()
  (x, y) = middle_of_cord(tab)
  tab.click("Snip")
  drag(tab, [(100, 100), (200, 400)])
  expect tab.count(css(".cord")) == 1
  drag(tab, [(x + 60, y - 60), (x - 60, y + 60), (x + 60, y - 60)])
  expect tab.count(css(".cord")) == 0 and tab.count(css(".pole")) == 1 and cords_add_up(tab)
}

test "New tent hands back the pencil" {
  set_time_limit(2m)
  tab = rod_tab()
  tab.click("Snip")
  tab.click("New tent")
  drag(tab, [(300, 520), (300, 320)])
  expect tab.count(css(".pole")) == 1
}

test "a gust bends a mast to the right, and then dies away" {
  set_time_limit(2m)
  tab = empty_tab()
  drag(tab, [(300, 520), (300, 320)])
  wait(1s)
  tab.click("Gust")
  wait(1200ms)
  expect joints_of_pole(tab, 0)[10].x > 320.0 and tab.is_disabled("Gust")
  wait(4s)
  expect joints_of_pole(tab, 0)[10].x.is_near(300.0, 2.0) and not tab.is_disabled("Gust")
}

test "a slow sweep cuts a cord that it starts right beside" {
  set_time_limit(2m)
  tab = rod_tab()
  (x, y) = middle_of_cord(tab)
  tab.click("Snip")
  drag(tab, [(x + 2, y - 2), (x - 2, y + 2), (x - 30, y + 30)])
  expect tab.count(css(".cord")) == 0
}

test "taking hold of a pole at a knot doesn't snip the cord" {
  set_time_limit(2m)
  tab = rod_tab()
  tab.click("Tug")
  drag(tab, [(450, 280)])
  expect tab.count(css(".cord")) == 1
}

test "Undo takes back a color before it takes back a pole, and a new color ends Redo" {
  set_time_limit(2m)
  tab = empty_tab()
  drag(tab, [(300, 520), (480, 240), (660, 520)])
  tab.click("Lime")
  tab.click("Lime")
  tab.click("Undo")
  expect tab.count(css(".pole")) == 1 and dye_in(tab) == "Marigold" and tab.is_enabled("Redo")
  tab.click("Lagoon")
  expect tab.is_disabled("Redo")
  tab.click("Undo")
  tab.click("Undo")
  expect tab.count(css(".pole")) == 0 and dye_in(tab) == "Marigold"
}

test "undoing or redoing a color leaves the poles, cords and snips as they are" {
  set_time_limit(2m)
  tab = quiet_tab()
  tab.click("Heart")
  wait(10s)
  tab.click("Snip tightest")
  tab.click("Lime")
  cords = cords_in(tab)
  expect cords.size == 4
  for (command, dye) in [("Undo", "Rose"), ("Redo", "Lime")] {
    joints = joints_of_pole(tab, 0)
    tab.click(command)
    expect dye_in(tab) == dye and joints_of_pole(tab, 0) == joints
    wait(2s)
    expect cords_in(tab) == cords
  }

  for _ in 0..3 { tab.click("Undo") }
  expect tab.count(css(".pole")) == 6 and dye_in(tab) == "Cornflower"
}

test "Undo takes back a snip and Redo repeats it, and the tent before has its cords too" {
  set_time_limit(2m)
  tab = quiet_tab()
  play(tab, ["Cat"])
  cat = sight_of(tab)
  play(tab, ["Whale"])
  whale = sight_of(tab)
  expect tab.count(css(".ripple")) == 10
  expect tab.attribute(css(".tightest"), "aria-label") == "Snip cord 6"
  play(tab, ["Snip tightest"])
  flattened = sight_of(tab)
  expect flattened.cords == whale.cords.filter(id => id != 6)
  expect tab.texts(css("dd"))[2].strip_suffix(" cm")?.to_int() is some(stray) and stray > 100

  for (command, kept) in [("Undo", whale), ("Redo", flattened), ("Undo", whale), ("Undo", cat)] {
    tab.click(command)
    expect_to_show(tab, kept)
    wait(2s)
    expect_to_show(tab, kept)
    expect tab.count(css(".ripple")) == 0
  }
}

fn peaked_tab() -> BrowserTab {
  tab = empty_tab()
  drag(tab, [(300, 520), (480, 240), (660, 520)])
  come_to_rest(tab)
  expect cords_in(tab) == [1, 2]
  tab
}

test "a whole sweep is one step, and a tug, a gust or a sweep that cuts nothing is none" {
  set_time_limit(3m)
  tab = peaked_tab()
  pitched = sight_of(tab)
  tab.click("Snip")
  drag(tab, [(480, 200), (480, 310), (480, 510)])
  expect cords_in(tab) == []
  drag(tab, [(100, 200), (100, 400)])
  tab.click("Gust")
  tab.click("Tug")
  hold(tab, [(480, 250), (400, 200)])
  expect tab.count(css(".grip")) == 1 and tab.count(css(".wind")) > 0
  tab.press("ctrl+z")
  expect tab.count(css(".grip")) == 0 and tab.count(css(".wind")) == 0
  tab.point_at(clearing, 300.0, 200.0)
  tab.pointer_up()
  expect_to_show(tab, pitched)
  tab.click("Undo")
  expect tab.count(css(".pole")) == 0
}

test "a sweep's next cut is a new step once it has been let go, or undone" {
  set_time_limit(3m)
  tab = peaked_tab()
  tab.click("Snip")
  hold(tab, [(480, 200), (480, 310)])
  expect cords_in(tab) == [1]
  if each(true, false) {
    tab.press("ctrl+z")
  } else {
    tab.pointer_up()
    tab.pointer_down()
  }

  before = cords_in(tab)
  tab.point_at(clearing, 480.0, 510.0)
  tab.pointer_up()
  expect not cords_in(tab).has(1) and tab.is_disabled("Redo")
  tab.click("Undo")
  expect cords_in(tab) == before
}

test "Rig again is one step, with all the cords that it ties" {
  set_time_limit(2m)
  tab = quiet_tab()
  play(tab, ["Snail", "Snip tightest"])
  snipped = sight_of(tab)
  play(tab, ["Rig again"])
  expect cords_in(tab).size > snipped.cords.size
  tab.click("Undo")
  expect_to_show(tab, snipped)
  expect tab.is_enabled("Redo")
  tab.click("Snip tightest")
  expect tab.is_disabled("Redo")
}

test "a tent that's cleared while it's being rigged comes back so, and the rigging goes on" {
  set_time_limit(2m)
  tab = quiet_tab()
  tab.click("Cat")
  expect becomes_true(5s, () => cords_in(tab).size == 3)
  half_rigged = sight_of(tab)
  play(tab, ["New tent"])
  tab.click("Undo")
  expect_to_show(tab, half_rigged)
  come_to_rest(tab)
  expect tab.has_text(css(".news"), "Pitched!") and cords_in(tab)[..4] == [1, 2, 3, 4]
  expect tab.count(css(".ripple")) == cords_in(tab).size - 3
}

test "a stroke pitches a stripped tent afresh, and Undo lays it down again" {
  set_time_limit(3m)
  tab = quiet_tab()
  play(tab, ["Heart"])
  for _ in 0..5 { tab.click("Snip tightest") }
  come_to_rest(tab)
  stripped = sight_of(tab)
  drag(tab, [(150, 520), (150, 400)])
  expect tab.count(css(".pole")) == 4 and tab.texts(css("dd"))[2] == "0 cm"
  wait(1s)
  expect stripped.cords == [] and cords_in(tab) != []
  tab.click("Undo")
  expect_to_show(tab, stripped)
}

test "more than a hundred steps of play don't push a drawing out of Undo" {
  set_time_limit(2m)
  tab = quiet_tab()
  tab.click("Tree pod")
  for _ in 0..51 {
    expect becomes_true(1s, () => tab.count(css(".cord")) == 1)
    tab.press("x")
    tab.press("r")
  }

  for _ in 0..102 { tab.press("ctrl+z") }
  expect tab.count(css(".pole")) == 3
  tab.click("Undo")
  expect tab.count(css(".pole")) == 6
}

test "pitching afresh, or borrowing the same tent, is a step only if it had been played with" {
  set_time_limit(2m)
  tab = quiet_tab()
  tab.click("Heart")
  as_drawn = joints_of_pole(tab, 0)
  wait(1s)
  is_borrowed = each(true, false)
  tab.click(each("Snip tightest", "Gust"))
  played = sight_of(tab)
  for _ in 0..2 {
    if is_borrowed { tab.click("Heart") } else { tab.press("p") }
    expect joints_of_pole(tab, 0) == as_drawn and tab.count(css(".coil")) == 24
    wait(600ms)
    expect cords_in(tab) == [1]
  }

  tab.click("Undo")
  expect_to_show(tab, played)
}

test "Pitch afresh is off in an empty picture" {
  tab = open_tab("/")
  expect tab.is_enabled("Pitch afresh")
  tab.click("New tent")
  expect tab.is_disabled("Pitch afresh")
}
