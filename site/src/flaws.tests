import test_tabs { css }
import ./cord { Anchor }
import ./cords { Cords }
import ./helpers { sketch_of }
import ./page_helpers {
  come_to_rest, cords_add_up, cords_in, link_from, link_to_mast, play, quiet_tab, stored_in,
}

// Two poles of 25 links that cross, with a door between their pegs. The second starts at joint 26.
fn crossed() -> Tent {
  Tent(sketch_of([[(200, 520), (500, 120)], [(500, 520), (200, 120)]]))
}

// A loose pole from (400, 300) to (600, 300).
fn loose() -> Tent { Tent(sketch_of([[(400, 300), (600, 300)]])) }

fn flaw_in(tent: Tent, moved: fn(Int, Vector) -> Vector, cords: Cords = Cords()) -> Flaw? {
  drawn = tent.sketch.places()
  places = List.filled_by(drawn.size, i => moved(i, drawn[i]))
  check_stance(Stance { ..tent.stance(), cords, places }, tent) catch flaw { return flaw }
  none
}

fn shifted(tent: Tent, x: F64, y: F64, cords: Cords = Cords()) -> Flaw? {
  flaw_in(tent, (_, place) => place + Vector(x, y), cords: cords)
}

fn one_cord(tent: Tent, joint: Int, anchor: Anchor) -> Cords {
  drawn = tent.sketch.places()
  length = drawn[joint].distance_to(anchor.place(drawn))
  var cords = Cords()
  cords.tie(joint, anchor, length, length)
  cords
}

test "a pole has to be on its pegs, and in the clearing" {
  expect shifted(crossed(), 0.0, 0.0) is none
  expect shifted(crossed(), each(0.01, 100.0), 0.0) == :off_peg
  for (x, y) in [(0.0, 220.0), (0.0, -266.0), (-378.0, 0.0), (338.0, 0.0)] {
    expect shifted(loose(), x, y) is none
    expect shifted(loose(), x * 1.01, y * 1.01) == :out_of_bounds
  }
}

fn tip_moved(gain: F64) -> Flaw? {
  flaw_in(loose(), (i, place) => if i == 10 { place + Vector(gain, 0.0) } else { place })
}

fn all_stretched(gain: F64) -> Flaw? {
  flaw_in(loose(), (i, place) => place + Vector(gain * F64(i), 0.0))
}

test "a pole has to keep its length, in each link and in all" {
  sign = each(1.0, -1.0)
  expect tip_moved(sign * 4.9) is none and tip_moved(sign * 5.1) == :wrong_length
  expect all_stretched(sign * 0.9) is none and all_stretched(sign * 1.1) == :wrong_length
}

test "poles have to be in their clips" {
  tent = Tent(sketch_of([[(400, 300), (600, 300)], [(510, 200), (510, 400)]]))
  (slid, flaw) = each((19.0, none), (21.0, some(Flaw.open_clip)))
  expect flaw_in(tent, (i, place) => if i > 10 { place + Vector(slid, 0.0) } else { place }) == flaw
}

test "a cord has to be one that the page could have tied" {
  flaw_of = [
    Anchor.joint(22), :joint(23), :stake(Vector(100.0, 520.0)), :stake(Vector(350.0, 520.0)),
  ].map(anchor => shifted(crossed(), 0.0, 0.0, cords: one_cord(crossed(), 25, anchor)))
  expect flaw_of == [none, some(:badly_tied), none, some(:badly_tied)]
}

test "a cord can be stretched a long way, but not by any amount" {
  cords = one_cord(loose(), 0, :tree(Vector(22.0, 300.0)))
  expect shifted(loose(), 149.0, 0.0, cords: cords) is none
  expect shifted(loose(), 151.0, 0.0, cords: cords) == :overstretched
}

// Each is a way to spoil the code of a snipped Heart, and what the page then says.
fn spoiled(code: Str) -> List<(Text, Text)> {
  [heart, phase, cords, shape] = code.split('-').list() else panic("it hasn't been played with")
  many = List.filled_by(25, i => "{cords.first_bytes(8)}{i + 1}").join(".")

  // The first pole is pegged at x = 520, and this is 620.
  moved = "jc00{shape.strip_prefix("g800") else panic("the peg has moved")}"
  [
    ("{heart}-{phase}-{many}-{shape}", "more than 24 cords"),
    ("{heart}-{phase}-{cords}.90h2000099-{shape}", "tied to thin air"),
    ("{heart}-{phase}-{cords}-{moved}", "off its peg"),
  ]
}

test "a link with impossible cords or shape is pitched afresh, says why, and saves nothing"
    with test_tabs {
  set_time_limit(2m)
  tab = quiet_tab(link_to_mast)
  expect tab.count(css(".pole")) == 1 and tab.count(css(".toast")) == 0
  play(tab, ["Heart", "Snip tightest"])
  stored = stored_in(tab)
  for (link, reason) in spoiled(link_from(tab)) {
    tab.visit(link)
    expect tab.texts(css(".toast")).count(toast => toast.contains(reason)) == 1
    expect tab.count(css(".pole")) == 3 and tab.count(css(".coil")) == 24
    come_to_rest(tab)
    expect cords_in(tab) == [1, 2, 3, 4, 5] and cords_add_up(tab) and stored_in(tab) == stored
  }
}

test "a saved tent with impossible cords or shape is pitched afresh, and says why" with test_tabs {
  set_time_limit(2m)
  tab = quiet_tab()
  play(tab, ["Heart", "Snip tightest"])
  codes = spoiled(link_from(tab)[2..])
  for (code, reason) in codes {
    tab.store(:local, "tent", "\"{code}\"")
    tab.reload()
    expect tab.count(css(".toast")) == 1 and tab.has_text(css(".toast"), reason)
    expect tab.count(css(".pole")) == 3 and tab.count(css(".coil")) == 24
  }

  // So is one from the album.
  tab.click("Cat")
  tab.reload()
  tab.click("Undo")
  expect tab.has_text(css(".toast"), "off its peg") and tab.count(css(".pole")) == 3
}
