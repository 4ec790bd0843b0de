// Two fingers on the picture zoom the page, and do nothing to the tent.
import random
import test_tabs { BrowserTab, css, open_tab }
import ./page_helpers {
  clearing, come_to_rest, cords_in, empty_tab, expect_to_show, hold, play, quiet_tab, sight_of,
}

with test_tabs

test "a second finger drops the first one's stroke" {
  set_time_limit(2m)
  tab = empty_tab()
  tab.finger_down(clearing, 300.0, 520.0)
  tab.finger_move(clearing, 300.0, 420.0)
  expect tab.count(css(".wet-ink")) == 1
  tab.finger_down(clearing, 600.0, 400.0, finger: 2)
  expect tab.count(css(".wet-ink")) == 0
  tab.finger_up(finger: 2)
  tab.finger_move(clearing, 300.0, 320.0)
  tab.finger_up()
  expect tab.count(css(".pole")) == 0
}

test "a pinch on a phone leaves a snipped Heart as it is, and one finger then draws" {
  set_time_limit(2m)
  tab = quiet_tab()
  tab.resize(390, 800)
  play(tab, ["Heart", "Snip tightest"])
  snipped = sight_of(tab)
  expect snipped.cords.size == 4
  tab.finger_down(clearing, 440.0, 300.0)
  tab.finger_down(clearing, 520.0, 300.0, finger: 2)
  tab.finger_move(clearing, 290.0, 300.0)
  tab.finger_move(clearing, 670.0, 300.0, finger: 2)
  for finger in each([1, 2], [2, 1]) { tab.finger_up(finger: finger) }
  expect_to_show(tab, snipped)
  expect_to_show(open_tab("/"), snipped)

  // The last step is still the snip.
  tab.click("Undo")
  expect cords_in(tab) == [1, 2, 3, 4, 5]
  tab.finger_down(clearing, 120.0, 520.0)
  tab.finger_move(clearing, 120.0, 300.0)
  tab.finger_up()
  expect tab.count(css(".pole")) == 4
}

// Each is on a cord or a pole of the Heart, so that some tool would do something there.
const places_on_heart = [(178.0, 345.0), (400.0, 325.0), (600.0, 270.0), (480.0, 490.0)]

test "with any tool, once two fingers are on the picture, none does anything until all have lifted" {
  set_time_limit(5m)
  tab = quiet_tab()
  play(tab, ["Heart", "Gust"])
  (seed, key) = each((0, "d"), (1, "e"), (2, "s"), (3, "t"))
  tab.press(key)
  var rng = random.new(seed)
  for (x, y) in places_on_heart {
    before = sight_of(tab)
    tab.finger_down(clearing, x, y)
    tab.finger_down(clearing, 800.0, 550.0, finger: 2)
    var down: List<Int> = [1, 2]

    // Fingers come and go. Only a lone one moves, or the zoom would carry these places off the
    // screen.
    for _ in 0..8 {
      finger = 1 + rng.below(3)
      (to_x, to_y) = places_on_heart[rng.below(4)]
      if not down.has(finger) {
        tab.finger_down(clearing, to_x, to_y, finger: finger)
        down.push(finger)
      } else if down.size > 1 {
        tab.finger_up(finger: finger)
        down.retain(other => other != finger)
      } else {
        tab.finger_move(clearing, to_x - 50.0, to_y + 5.0, finger: finger)
      }

      expect tab.count(css(".wet-ink, .grip, .aimed-at")) == 0
    }

    for finger in down { tab.finger_up(finger: finger) }
    come_to_rest(tab)
    expect_to_show(tab, before)
  }
}

// Spreads two fingers on the picture, and returns how much that zoomed the page.
fn pinch(tab: BrowserTab) -> F64 {
  width = tab.bounding_box(clearing).width
  tab.finger_down(clearing, 440.0, 300.0)
  tab.finger_down(clearing, 520.0, 300.0, finger: 2)
  tab.finger_move(clearing, 140.0, 300.0)
  tab.finger_move(clearing, 820.0, 300.0, finger: 2)
  zoom = tab.bounding_box(clearing).width / width
  for finger in [1, 2] { tab.finger_up(finger: finger) }
  zoom
}

test "a pinch zooms the page, unless a mouse is dragging on the picture" {
  set_time_limit(2m)
  tab = empty_tab()
  tab.resize(390, 800)
  hold(tab, [(300, 520), (300, 420)])
  expect pinch(tab) == 1.0
  tab.point_at(clearing, 300.0, 320.0)
  tab.pointer_up()
  expect tab.texts(css("dd"))[1] == "2.0 m"
  expect pinch(tab) > 1.5 and tab.count(css(".pole")) == 1
}

test "fingers that are lifted outside the picture don't keep the next one from drawing" {
  set_time_limit(2m)
  tab = empty_tab()
  tab.finger_down(clearing, 300.0, 520.0)
  tab.finger_move(clearing, 300.0, 320.0)

  // This lands on the wet ink, which vanishes from under it.
  tab.finger_down(clearing, 300.0, 420.0, finger: 2)
  tab.finger_up()
  tab.finger_move(clearing, 300.0, -40.0, finger: 2)
  if each(true, false) { tab.finger_up(finger: 2) } else { tab.cancel_touch() }
  tab.finger_down(clearing, 600.0, 520.0)
  tab.finger_move(clearing, 600.0, 400.0)
  tab.finger_up()
  expect tab.texts(css("dd"))[1] == "1.2 m"
}
