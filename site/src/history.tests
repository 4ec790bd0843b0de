// Undo and Redo: what's a step, and what taking one back does.
import random
import test_tabs { BrowserTab, becomes_true, css, open_tab, wait }
import ./page_helpers {
  clearing, come_to_rest, cords_in, drag, dye_in, empty_tab, expect_to_show, hold, joints_of_pole,
  length_and_dye, link_from, play, quiet_tab, sight_of,
}
import ./session_helpers { SessionStep, shuffled_steps, take_step }

with test_tabs

// Drawings.

test "Undo brings back a cleared tent and takes off poles, and Redo puts them on again" {
  set_time_limit(2m)
  tab = empty_tab()
  drag(tab, [(300, 520), (300, 320)])
  drag(tab, [(400, 520), (400, 320)])
  tab.click("New tent")
  tab.click("Undo")
  expect tab.count(css(".pole")) == 2
  tab.press("ctrl+z")
  expect tab.count(css(".pole")) == 1
  tab.click("Redo")
  expect tab.count(css(".pole")) == 2
}

test "a tent that's cleared while it's being rigged comes back so, and the rigging goes on" {
  set_time_limit(2m)
  tab = quiet_tab()
  tab.click("Cat")
  expect becomes_true(5s, () => cords_in(tab).size == 3)
  half_rigged = sight_of(tab)
  play(tab, ["New tent"])
  tab.click("Undo")
  expect_to_show(tab, half_rigged)
  come_to_rest(tab)
  expect tab.has_text(css(".news"), "Pitched!") and cords_in(tab)[..4] == [1, 2, 3, 4]
  expect tab.count(css(".ripple")) == cords_in(tab).size - 3
}

test "a stroke pitches a stripped tent afresh, and Undo lays it down again" {
  set_time_limit(3m)
  tab = quiet_tab()
  play(tab, ["Heart"])
  for _ in 0..5 { tab.click("Snip tightest") }
  come_to_rest(tab)
  stripped = sight_of(tab)
  drag(tab, [(150, 520), (150, 400)])
  expect tab.count(css(".pole")) == 4 and tab.texts(css("dd"))[2] == "0 cm"
  wait(1s)
  expect stripped.cords == [] and cords_in(tab) != []
  tab.click("Undo")
  expect_to_show(tab, stripped)
}

test "pitching afresh, or borrowing the same tent, is a step only if it had been played with" {
  set_time_limit(2m)
  tab = quiet_tab()
  tab.click("Heart")
  as_drawn = joints_of_pole(tab, 0)
  wait(1s)
  is_borrowed = each(true, false)
  tab.click(each("Snip tightest", "Gust"))
  played = sight_of(tab)
  for _ in 0..2 {
    if is_borrowed { tab.click("Heart") } else { tab.press("p") }
    expect joints_of_pole(tab, 0) == as_drawn and tab.count(css(".coil")) == 24
    wait(600ms)
    expect cords_in(tab) == [1]
  }

  tab.click("Undo")
  expect_to_show(tab, played)
}

test "each change to the drawing is one step, and one that's only of color leaves the cords on" {
  set_time_limit(3m)
  tab = open_tab("/")
  tab.set_frame_rate(20)
  var rng = random.new(each(0..4))
  var steps = shuffled_steps(edit rng).filter(step => step is not (:reload | :wander | :play))
  steps.extend(List.filled(8, SessionStep.undo) + List.filled(8, SessionStep.redo))

  // The model is a row of drawings, and a place in it. Each has the cords that it was left with.
  var drawings: List<(Text, Text?)> = [length_and_dye(tab)], at = 0
  var left_with: List<Int> = [0], is_color: List<Bool> = [false]
  for step in steps {
    wait(500ms)
    (before, cords) = (length_and_dye(tab), tab.count(css(".cord")))
    take_step(tab, step)
    (after, was_at) = (length_and_dye(tab), at)
    left_with[at] = cords
    if step is :undo | :redo {
      at = (at + if step is :undo { -1 } else { 1 }).clamp(0, drawings.size - 1)
    } else if after != before {
      at += 1
      drawings = drawings[..at] + [after]
      left_with = left_with[..at] + [0]
      is_color = is_color[..at] + [step is :recolor(_)]
    }

    expect after == drawings[at]
    expect tab.is_enabled("Undo") == (at > 0) and tab.is_enabled("Redo") == (at < drawings.size - 1)
    if step is :recolor(_) | :undo | :redo {
      expect tab.count(css(".cord"))
        == if is_color[max(at, was_at)] { cords } else { left_with[at] }
    }
  }
}

// Snips, sweeps and rigging.

test "Undo takes back a snip and Redo repeats it, and the tent before has its cords too" {
  set_time_limit(2m)
  tab = quiet_tab()
  play(tab, ["Cat"])
  cat = sight_of(tab)
  play(tab, ["Whale"])
  whale = sight_of(tab)
  expect tab.count(css(".ripple")) == 10
  expect tab.attribute(css(".tightest"), "aria-label") == "Snip cord 6"
  play(tab, ["Snip tightest"])
  flattened = sight_of(tab)
  expect flattened.cords == whale.cords.filter(id => id != 6)
  expect tab.texts(css("dd"))[2].strip_suffix(" cm")?.to_int() is some(stray) and stray > 100

  for (command, kept) in [("Undo", whale), ("Redo", flattened), ("Undo", whale), ("Undo", cat)] {
    tab.click(command)
    expect_to_show(tab, kept)
    wait(2s)
    expect_to_show(tab, kept)
    expect tab.count(css(".ripple")) == 0
  }
}

fn peaked_tab() -> BrowserTab {
  tab = empty_tab()
  drag(tab, [(300, 520), (480, 240), (660, 520)])
  come_to_rest(tab)
  expect cords_in(tab) == [1, 2]
  tab
}

test "a whole sweep is one step, and a tug, a gust or a sweep that cuts nothing is none" {
  set_time_limit(3m)
  tab = peaked_tab()
  pitched = sight_of(tab)
  tab.click("Snip")
  drag(tab, [(480, 200), (480, 310), (480, 510)])
  expect cords_in(tab) == []
  drag(tab, [(100, 200), (100, 400)])
  tab.click("Gust")
  tab.click("Tug")
  hold(tab, [(480, 250), (400, 200)])
  expect tab.count(css(".grip")) == 1 and tab.count(css(".wind")) > 0
  tab.press("ctrl+z")
  expect tab.count(css(".grip")) == 0 and tab.count(css(".wind")) == 0
  tab.point_at(clearing, 300.0, 200.0)
  tab.pointer_up()
  expect_to_show(tab, pitched)
  tab.click("Undo")
  expect tab.count(css(".pole")) == 0
}

test "a sweep's next cut is a new step once it has been let go, or undone" {
  set_time_limit(3m)
  tab = peaked_tab()
  tab.click("Snip")
  hold(tab, [(480, 200), (480, 310)])
  expect cords_in(tab) == [1]
  if each(true, false) {
    tab.press("ctrl+z")
  } else {
    tab.pointer_up()
    tab.pointer_down()
  }

  before = cords_in(tab)
  tab.point_at(clearing, 480.0, 510.0)
  tab.pointer_up()
  expect not cords_in(tab).has(1) and tab.is_disabled("Redo")
  tab.click("Undo")
  expect cords_in(tab) == before
}

test "a gust in the middle of a sweep leaves it one step, but Rig again splits it" {
  set_time_limit(3m)
  tab = peaked_tab()
  tab.click("Snip")
  hold(tab, [(480, 200), (480, 310)])
  expect cords_in(tab) == [1]
  is_gust = each(true, false)
  tab.press(if is_gust { "g" } else { "r" })
  tab.point_at(clearing, 480.0, 510.0)
  tab.pointer_up()
  come_to_rest(tab)
  expect cords_in(tab) == []
  tab.click("Undo")
  if is_gust {
    expect cords_in(tab) == [1, 2]
  } else {
    expect cords_in(tab) == [1] and tab.has_text(css(".news"), "springing out")
    come_to_rest(tab)
    expect cords_in(tab).size > 1
  }
}

test "Rig again is one step, with all the cords that it ties" {
  set_time_limit(2m)
  tab = quiet_tab()
  play(tab, ["Snail", "Snip tightest"])
  snipped = sight_of(tab)
  play(tab, ["Rig again"])
  expect cords_in(tab).size > snipped.cords.size
  tab.click("Undo")
  expect_to_show(tab, snipped)
  expect tab.is_enabled("Redo")
  tab.click("Snip tightest")
  expect tab.is_disabled("Redo")
}

test "more than a hundred steps of play don't push a drawing out of Undo" {
  set_time_limit(2m)
  tab = quiet_tab()
  tab.click("Tree pod")
  for _ in 0..51 {
    expect becomes_true(1s, () => tab.count(css(".cord")) == 1)
    tab.press("x")
    tab.press("r")
  }

  for _ in 0..102 { tab.press("ctrl+z") }
  expect tab.count(css(".pole")) == 3
  tab.click("Undo")
  expect tab.count(css(".pole")) == 6
}

// Colors.

test "Undo takes back a color before it takes back a pole, and a new color ends Redo" {
  set_time_limit(2m)
  tab = empty_tab()
  drag(tab, [(300, 520), (480, 240), (660, 520)])
  tab.click("Lime")
  tab.click("Lime")
  tab.click("Undo")
  expect tab.count(css(".pole")) == 1 and dye_in(tab) == "Marigold" and tab.is_enabled("Redo")
  tab.click("Lagoon")
  expect tab.is_disabled("Redo")
  tab.click("Undo")
  tab.click("Undo")
  expect tab.count(css(".pole")) == 0 and dye_in(tab) == "Marigold"
}

test "undoing or redoing a color leaves the poles, cords and snips as they are" {
  set_time_limit(2m)
  tab = quiet_tab()
  tab.click("Heart")
  wait(10s)
  tab.click("Snip tightest")
  tab.click("Lime")
  cords = cords_in(tab)
  expect cords.size == 4
  for (command, dye) in [("Undo", "Rose"), ("Redo", "Lime")] {
    joints = joints_of_pole(tab, 0)
    tab.click(command)
    expect dye_in(tab) == dye and joints_of_pole(tab, 0) == joints
    wait(2s)
    expect cords_in(tab) == cords
  }

  for _ in 0..3 { tab.click("Undo") }
  expect tab.count(css(".pole")) == 6 and dye_in(tab) == "Cornflower"
}

test "after a reload, Undo of a color leaves the cords on a tent that hasn't been played with" {
  set_time_limit(2m)
  tab = quiet_tab()
  tab.click("Heart")
  tab.click("Lime")
  tab.reload()
  wait(1s)
  tab.click("Undo")
  expect tab.attribute("Rose", "aria-pressed") == "true" and cords_in(tab) == [1, 2]
}

test "after a reload, Redo of a color leaves the cords, the fabric and a gust as they are" {
  set_time_limit(2m)
  tab = quiet_tab()
  tab.click("Cat")
  tab.click("Lime")
  tab.reload()
  tab.click("Undo")
  expect dye_in(tab) == "Marigold" and cords_in(tab) == []
  come_to_rest(tab)
  play(tab, ["Gust"])
  blown = sight_of(tab)
  expect blown.cords.size == 10 and blown.panels > 0
  tab.click("Redo")
  expect dye_in(tab) == "Lime"
  expect_to_show(tab, blown)
  expect_to_show(open_tab(link_from(tab), browser: "friend"), blown)
}

test "after a reload, Undo and Redo tell a color from a tent that was also snipped" {
  set_time_limit(2m)
  tab = quiet_tab()
  play(tab, ["Heart", "Lime", "Snip tightest", "Lagoon"])
  tab.reload()
  play(tab, ["Undo"])
  expect dye_in(tab) == "Lime" and cords_in(tab) == [1, 2, 4, 5]
  tab.click("Undo")
  expect dye_in(tab) == "Rose" and cords_in(tab) == [] and tab.is_disabled("Undo")
  come_to_rest(tab)
  expect cords_in(tab) == [1, 2, 3, 4, 5]
  for dye in ["Lime", "Lagoon"] {
    play(tab, ["Redo"])
    expect dye_in(tab) == dye and cords_in(tab) == [1, 2, 4, 5]
  }
}

// The link of the tent that's showing, without its color.
fn uncolored_link(tab: BrowserTab) -> Text { link_from(tab).cut('.').1 else "" }

test "wherever an Undo only changed the color, so does its Redo, and the next Undo too" {
  set_time_limit(5m)
  tab = quiet_tab()
  is_played = each(false, true)
  play(tab, if is_played { ["Heart", "Snip tightest"] } else { ["Heart"] })
  dyes = ["Rose", "Lime", "Lagoon", "Heather"]
  for dye in dyes[1..] { tab.click(dye) }
  if each(true, false) { tab.reload() }

  // This goes all the way back first, and then back and forth, with a gust or a wait in between.
  var at = 3
  for i, key in "zzzyyzzyyyzy".bytes {
    (link, shown) = (uncolored_link(tab), sight_of(tab))
    tab.press(if key == 'z' { "ctrl+z" } else { "ctrl+shift+z" })
    at += if key == 'z' { -1 } else { 1 }
    expect (i, dye_in(tab)) == (i, some(dyes[at])) and uncolored_link(tab) == link
    expect_to_show(tab, shown)
    if i >= 2 {
      if i % 3 == 0 { tab.press("g") }
      wait(400ms)
    }
  }
}
