// A touch's clip that starts out open is drawn shut, and a link has to name it until it is.
import test_tabs { BrowserTab, css, open_tab, wait }
import ./code { code_of }
import ./flaws { Flaw, check_stance }
import ./helpers { adrift_bracket_code, bracket_and_grid, bracket_stroke, sketch_of }
import ./page_helpers { drag, joints_of_pole, link_from, points_in, quiet_tab, rub_out_at }
import ./stance { Phase, Stance }
import ./tent { Tent }
import ./tent_code { tent_code_of }
import ./tent_helpers {
  brought_back, expect_to_read_back, opened, rub_out_and_compare, settle, worst_gap,
}

// When this clip snapped shut, the poles were flung apart and never came to rest.
test "a touch that gets its clip when a pole is rubbed out is drawn shut, however far it has fallen" {
  set_time_limit(2m)
  var tent = Tent(bracket_and_grid())
  tent.set_hand(none)
  settle(edit tent)
  rub_out_and_compare(edit tent, 2)
  touch = copy tent.sketch.clips[70]
  expect touch.first.place(tent.poles.places).distance_to(touch.second.place(tent.poles.places))
    > 200.0

  // It closes just as well after a Redo or a reload.
  if each(true, false) { tent = brought_back(tent) }
  expect tent.stance().closing_clips == [70]
  for i in 0..240 {
    before = copy tent
    tent.advance()
    expect worst_gap(tent, before) < 20.0
    if i % 8 == 0 { expect_to_read_back(tent) }
  }

  expect tent.stance().closing_clips == []
  settle(edit tent)
  expect_to_read_back(tent)
}

test "a touch's clip may be open if it's said to be closing, but not in a tent that's at rest" {
  tent = Tent(sketch_of([[(700, 520), (700, 300)], bracket_stroke(10)]))
  expect tent.sketch.clips.map(clip => clip.is_touch) == [true]
  places = tent.sketch.joints.map(joint => joint.drawn + Vector(100.0 * F64(joint.pole), 0.0))
  phase = each(Phase.swinging, Phase.rigging)
  stance = Stance { ..tent.stance(), phase, places, closing_clips: [0] }
  check_stance(stance, tent)
  expect check_stance(Stance { ..stance, closing_clips: [] }, tent) fails Flaw.open_clip
  expect check_stance(Stance { ..stance, closing_clips: [1] }, tent) fails Flaw.open_clip
  expect check_stance(Stance { ..stance, phase: :resting }, tent) fails Flaw.open_clip
}

test "a crossing's clip is never let off" {
  tent = Tent(sketch_of([[(400, 300), (600, 300)], [(510, 200), (510, 400)]]))
  places = tent.sketch.joints.map(joint => joint.drawn + Vector(21.0 * F64(joint.pole), 0.0))
  stance = Stance { ..tent.stance(), places, closing_clips: [0] }
  expect check_stance(stance, tent) fails Flaw.open_clip
}

fn flaw_with_bracket_adrift(phase: Str) -> Flaw? { opened(adrift_bracket_code(phase)).flaw }

test flaw_with_bracket_adrift {
  "swinging"    => some(:open_clip)
  "rigging"     => some(:open_clip)
  "swinging.0"  => none
  "rigging.0"   => none
  "resting.0"   => some(:open_clip)
  "swinging.1"  => some(:garbled)  // There's only one clip.
  "swinging."   => some(:garbled)
  "swinging.+0" => some(:garbled)
}

test "a clip that's closing is still said to be, in a link to the tent that was opened" {
  code = adrift_bracket_code("swinging.0")
  expect tent_code_of(opened(code).tent) == code
}

test "a link with a bracket 1 m from its mast is pitched afresh, though it isn't at rest"
    with test_tabs {
  tab = open_tab("/#{adrift_bracket_code("swinging")}")
  expect tab.has_text(css(".toast"), "a pole is out of its clip")
  expect tab.count(css(".pole")) == 2 and tab.has_text(css(".news"), "springing out")
}

// How far the bracket is from the mast, where the last clip joins them.
fn bracket_gap(tab: BrowserTab) -> F64 {
  ends = points_in(tab, ".frame > .clip:nth-last-child(2)", "points")
  ends[0].distance_to(ends[1])
}

test "a link or a reload opens while a spare clip is closing, and goes on to draw it shut"
    with test_tabs {
  set_time_limit(5m)
  tab = quiet_tab("/#{code_of(bracket_and_grid())}")

  // A tug stops the rigging, so the bracket falls away from the mast.
  tab.press("t")
  drag(tab, [(700, 500)])
  wait(1s)
  top = joints_of_pole(tab, 2)[0]
  rub_out_at(tab, top.x.to_int_clamped(), top.y.to_int_clamped())
  expect tab.count(css(".pole")) == 19
  friend = quiet_tab(link_from(tab), browser: "friend")
  tab.reload()
  for viewer in [tab, friend] {
    expect viewer.count(css(".toast")) == 0 and bracket_gap(viewer) > 100.0
  }

  wait(2s)
  for viewer in [tab, friend] { expect bracket_gap(viewer) < 22.0 }
}
