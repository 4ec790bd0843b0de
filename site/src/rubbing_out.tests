// Rubbing out a pole: what it leaves, which pole a click names, and how it's undone and saved.
import test_tabs { BrowserTab, becomes_true, css, open_tab, wait }
import ./code { code_of }
import ./helpers { sketch_of }
import ./page_helpers {
  clearing, come_to_rest, cords_add_up, cords_in, drag, dye_in, empty_tab, expect_to_show, hold,
  joints_of_pole, link_from, play, quiet_tab, rub_out_at, sight_of,
}
import ./samples { Sample }
import ./tent_helpers { expect_to_read_back, pitched, rub_out_and_compare, settle, watch }
import ./vector { Vector }

// What it leaves.

test "any pole of a sample can be rubbed out, and the rest settles with the cords that are left" {
  set_time_limit(5m)
  whole = pitched(Sample.all[each(0..6)].sketch())
  for pole in 0..whole.sketch.lines.size {
    var tent = copy whole
    rub_out_and_compare(edit tent, pole)
    left = tent.cords.tied.map(cord => cord.id)
    settle(edit tent)
    expect tent.cords.tied.map(cord => cord.id) == left
    expect_to_read_back(tent)
  }
}

test "a cord goes back in the bag if rubbing out a pole moves the door onto its stake" {
  var tent = pitched(Sample.onion.sketch())
  expect tent.door?.sill == Vector(685.0, 520.0) and tent.cords.tied.size == 5
  expect tent.cords.tied.all(cord => not cord.is_tied_to(tent.sketch.run_of(3)))
  rub_out_and_compare(edit tent, 3)
  expect tent.door?.sill == Vector(530.0, 520.0)
  expect tent.cords.tied.map(cord => cord.id) == [1, 3, 4, 5] and tent.cords.in_bag == 20
}

test "a mast swings on in the wind when another is rubbed out" {
  var tent = pitched(sketch_of([[(200, 520), (200, 320)], [(600, 520), (600, 220)]]))
  tent.blow()
  watch(edit tent, ticks: 100)
  var whole = copy tent
  tent.rub_out(0)
  for _ in 0..60 {
    tent.advance()
    whole.advance()
    expect tent.poles.places[15].distance_to(whole.poles.places[26]) < 0.01
  }
}

test "rubbing out a pole stops the rigging, which goes on after Undo" with test_tabs {
  set_time_limit(2m)
  tab = quiet_tab()
  tab.click("Cat")
  expect becomes_true(5s, () => cords_in(tab).size == 3)
  half_rigged = sight_of(tab)
  tail = joints_of_pole(tab, 5)[10]
  rub_out_at(tab, tail.x.to_int_clamped(), tail.y.to_int_clamped())
  expect tab.count(css(".pole")) == 5 and tab.count(css(".cloth")) == 3 and cords_in(tab) == [3]
  wait(10s)
  expect cords_in(tab) == [3] and cords_add_up(tab)
  tab.click("Undo")
  expect_to_show(tab, half_rigged)
  come_to_rest(tab)
  expect tab.has_text(css(".news"), "Pitched!") and cords_in(tab)[..4] == [1, 2, 3, 4]
}

test "after a pole is rubbed out, Rig again ties new cords, and a stroke pitches the tent afresh"
    with test_tabs {
  set_time_limit(2m)
  tab = quiet_tab()
  play(tab, ["Cat"])
  rub_out_at(tab, 780, 424)
  play(tab, ["Snip tightest", "Snip tightest"])
  left = cords_in(tab)
  play(tab, ["Rig again"])
  expect cords_in(tab)[..4] == left + [11]
  tab.press("d")
  drag(tab, [(150, 520), (150, 400)])
  expect tab.count(css(".coil")) == 24 and tab.texts(css("dd"))[1..] == ["17.5 m", "0 cm"]
}

test "rubbing out the last pole leaves an empty picture in the same color, with Draw chosen"
    with test_tabs {
  set_time_limit(2m)
  tab = empty_tab()
  tab.click("Lime")
  drag(tab, [(300, 520), (480, 240), (660, 520)])
  come_to_rest(tab)
  rub_out_at(tab, 390, 380)
  expect tab.count(css(".pole")) == 0 and tab.count(css(".invitation")) == 1
  expect tab.texts(css(".tally")) == ["0 in use + 24 in the bag"]
  expect tab.attribute("Draw", "aria-pressed") == "true" and dye_in(tab) == "Lime"
  tab.click("Undo")
  expect tab.count(css(".pole")) == 1 and cords_in(tab) == [1, 2]
  tab.click("Redo")
  tab.reload()
  expect tab.count(css(".pole")) == 0 and dye_in(tab) == "Lime" and tab.count(css(".toast")) == 0
}

// Which pole a click names.

// The numbers of the poles that are marked.
fn marked_poles(tab: BrowserTab) -> List<Int> {
  List
    .filled_by(tab.count(css(".pole")), i => i)
    .filter(i => tab.count(css(".frame > .aimed-at:nth-child({2 * i + 1})")) == 1)
}

test "Rub out marks and rubs out the Heart's arrow, and no other tool does" with test_tabs {
  set_time_limit(2m)
  tab = quiet_tab()
  play(tab, ["Heart"])
  tab.point_at(clearing, 400.0, 325.0)
  expect marked_poles(tab) == []
  tab.press("e")
  expect marked_poles(tab) == [2] and tab.attribute("Rub out", "aria-pressed") == "true"
  expect tab.texts(css(".news")) == ["Pitched! Click a pole to rub it out."]
  tab.hover("Cat")
  expect marked_poles(tab) == []
  drag(tab, [(400, 325)])
  expect marked_poles(tab) == []
  come_to_rest(tab)
  expect [".pole", ".outline", ".clip", ".cloth"].map(part => tab.count(css(part))) == [2, 2, 2, 2]
  expect tab.texts(css("dd"))[1] == "14.7 m" and tab.attribute("Rose", "aria-pressed") == "true"
  expect cords_in(tab) == [1, 2, 3, 4, 5] and cords_add_up(tab)
}

test "Rub out does nothing on a cord, on fabric, in a drag or after Escape" with test_tabs {
  set_time_limit(2m)
  tab = quiet_tab()
  play(tab, ["Heart"])
  tab.point_at(clearing, 178.0, 345.0)
  expect tab.count(css(".cord.aimed-at")) == 1
  tab.click("Rub out")
  tracks: List<List<(Int, Int)>> = [
    [(178, 345)],
    [(400, 370)],
    [(400, 280), (400, 325), (400, 370)],
    [(400, 325), (400, 370), (400, 325)],
    [(150, 345), (210, 345)],
  ]
  for track in tracks {
    hold(tab, track)
    expect tab.count(css(".aimed-at")) == 0 and tab.count(css(".wet-ink")) == 0
    tab.pointer_up()
  }

  for key in ["escape", "d"] {
    hold(tab, [(400, 325)])
    expect marked_poles(tab) == [2]
    tab.press(key)
    tab.pointer_up()
  }

  expect tab.count(css(".pole")) == 3 and cords_in(tab) == [1, 2, 3, 4, 5]
  tab.click("Undo")
  expect tab.count(css(".pole")) == 6
}

test "a pole that has fallen is rubbed out where it lies, and not at its dotted line"
    with test_tabs {
  set_time_limit(2m)
  tab = empty_tab()
  drag(tab, [(200, 520), (200, 300)])
  drag(tab, [(500, 200), (700, 200)])
  come_to_rest(tab)
  tab.press("e")

  // The mark comes on as the pole falls under a pointer that isn't moving.
  tab.point_at(clearing, 600.0, 518.0)
  expect marked_poles(tab) == []
  for _ in 0..2 { tab.press("x") }
  come_to_rest(tab)
  expect marked_poles(tab) == [1] and cords_in(tab) == []
  rub_out_at(tab, 600, 200)
  expect tab.count(css(".pole")) == 2
  rub_out_at(tab, 600, 518)
  expect tab.count(css(".pole")) == 1 and tab.count(css(".outline")) == 1
  expect tab.texts(css("dd"))[1] == "2.2 m" and tab.attribute("Rub out", "aria-pressed") == "true"
}

test "Rub out reaches ten pixels for a mouse and twenty for a finger" with test_tabs {
  set_time_limit(2m)
  tab = empty_tab()
  tab.resize(390, 800)
  drag(tab, [(300, 520), (300, 320)])
  tab.click("Rub out")
  pixel = 960.0 / tab.bounding_box(clearing).width
  is_finger = each(false, true)
  for (beyond, poles) in [(1.5, 1), (-1.5, 0)] {
    x = 300.0 + pixel * (beyond + if is_finger { 20.0 } else { 10.0 })
    if is_finger {
      tab.finger_down(clearing, x, 400.0)
      tab.finger_up()
    } else {
      drag(tab, [(x.to_int_clamped(), 400)])
    }

    expect tab.count(css(".pole")) == poles
  }
}

test "on a phone, a tap rubs out the Heart's arrow" with test_tabs {
  set_time_limit(2m)
  tab = quiet_tab()
  tab.resize(390, 800)
  play(tab, ["Heart"])
  tab.tap("Rub out")
  tab.finger_down(clearing, 400.0, 325.0)
  tab.finger_up()
  expect tab.texts(css("dd"))[1] == "14.7 m" and cords_in(tab) == [1, 2, 3, 4, 5]
  expect marked_poles(tab) == []
}

test "a press on a pole is dropped when Undo brings other poles" with test_tabs {
  set_time_limit(2m)
  tab = empty_tab()
  drag(tab, [(300, 520), (300, 320)])
  drag(tab, [(500, 520), (500, 320)])
  rub_out_at(tab, 300, 400)
  hold(tab, [(500, 400)])
  tab.press("ctrl+z")
  tab.pointer_up()
  expect tab.count(css(".pole")) == 2 and marked_poles(tab) == [1]
}

// How it's undone and saved.

test "rubbing out a pole is one step, and Undo brings the tent back as it stood" with test_tabs {
  set_time_limit(2m)
  tab = quiet_tab()
  play(tab, ["Heart"])
  tab.press("e")
  whole = sight_of(tab)
  rub_out_at(tab, 400, 325)
  come_to_rest(tab)
  rest = sight_of(tab)
  expect rest.points.size < whole.points.size
  for (command, kept) in [("Undo", whole), ("Redo", rest), ("Undo", whole)] {
    tab.click(command)
    expect_to_show(tab, kept)
    wait(2s)
    expect_to_show(tab, kept)
  }

  tab.click("Undo")
  expect tab.count(css(".pole")) == 6
}

test "once a Heart with no arrow is pitched afresh, its link is the Heart's without its last line"
    with test_tabs {
  set_time_limit(2m)
  tab = quiet_tab()
  play(tab, ["Heart"])
  shorter = link_from(tab).cut_last('.').0
  rub_out_at(tab, 400, 325)
  expect link_from(tab).starts_with("{shorter}-swinging-")
  tab.click("Pitch afresh")
  expect link_from(tab) == shorter
}

test "a Cat with no tail is saved as it stands, and after a reload one Undo gives its tail back"
    with test_tabs {
  set_time_limit(2m)
  tab = quiet_tab()
  play(tab, ["Cat"])
  rub_out_at(tab, 780, 424)
  come_to_rest(tab)
  expect [".pole", ".clip", ".cloth"].map(part => tab.count(css(part))) == [5, 6, 3]
  expect tab.texts(css("dd"))[1] == "16.3 m" and cords_in(tab) == [3, 4, 6, 8, 9]
  expect tab.texts(css(".tally")) == ["5 in use + 19 in the bag"]
  tab.press("d")
  tailless = sight_of(tab)
  tab.reload()
  expect_to_show(tab, tailless)
  tab.click("Undo")
  expect tab.count(css(".pole")) == 6 and dye_in(tab) == "Marigold"
}

test "rubbing out a pole makes a friend's tent your own, and is saved at once" with test_tabs {
  set_time_limit(2m)
  open_tab("/").click("Cat")
  tab = quiet_tab("/#{code_of(Sample.heart.sketch())}")
  come_to_rest(tab)
  rub_out_at(tab, 400, 325)
  expect tab.address() == "/"
  if each(true, false) { come_to_rest(tab) }
  fresh = open_tab("/")
  expect fresh.count(css(".pole")) == 2 and cords_in(fresh) == [1, 2, 3, 4, 5]
  fresh.click("Undo")
  expect fresh.count(css(".pole")) == 6 and dye_in(fresh) == "Marigold"

  // As after a stroke, it's still your own once that's undone.
  tab.click("Undo")
  expect tab.address() == "/" and open_tab("/").count(css(".pole")) == 3
}
