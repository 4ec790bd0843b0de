// No saved drawing is lost for want of room, and the page says when it can't save.
import json
import random
import test_tabs { BrowserTab, css, open_blank_tab, open_tab, role, wait }
import ./code { code_of, in_base_32 }
import ./helpers { short_mast_code }
import ./page_helpers {
  album_text, cords_in, drag, drawings_kept, length_and_dye, link_to_mast, play, quiet_tab,
}
import ./samples { Sample }
import ./session_helpers { shuffled_steps, take_step }

with test_tabs

// Chromium keeps 5 Mi characters for a site, counting the keys. Stet takes just under 110 of them
// for a key of its own, which a test can't see.
const quota = 5 * 1024 * 1024 - 110

// Fills the site's storage until just `room` more characters fit. A shorter text can still replace
// a longer one, which `set_storage_full` doesn't allow.
fn leave_room(tab: BrowserTab, room: Int) {
  // Only Chromium has the limit, and measuring something moves the test there.
  _ = tab.bounding_box(css("main"))
  bulk = quota - 200_000
  if not tab.stored_keys(:local).has("bulk") { tab.store(:local, "bulk", "x".repeat(bulk - 4)) }
  others = tab.stored_keys(:local).filter(key => key != "bulk" and key != "rest")
  used = others.sum(key => key.size + (tab.stored(:local, key) else "").size)
  tab.store(:local, "rest", "x".repeat(quota - bulk - used - room - 4))
}

test "with no room to save, the page says so, and Undo still works" {
  tab = open_tab("/")
  tab.click("Heart")
  tab.set_storage_full(true)
  tab.click("Snail")
  expect tab.count(css(".pole")) == 5 and tab.has_text(role(:alert), "save")
  tab.click("Undo")
  expect tab.count(css(".pole")) == 3
}

test "with no room to keep a drawing, it isn't saved over, and the page says so" {
  set_time_limit(2m)
  tab = quiet_tab()
  tab.click("Cat")
  drag(tab, [(120, 520), (120, 300)])
  leave_room(tab, 0)
  tab.press("n")
  expect tab.count(css(".pole")) == 0 and tab.has_text(role(:alert), "couldn't be saved")
  tab.reload()
  expect tab.count(css(".pole")) == 7 and tab.texts(css("dd"))[1] == "22.6 m"
}

test "each drawing that can't be saved says so, even once the notice has been dismissed" {
  tab = open_tab("/")
  tab.click("Heart")
  tab.set_storage_full(true)
  tab.click("Cat")
  tab.click("Dismiss")
  tab.click("Gust")
  expect not tab.has_text(css("body"), "couldn't be saved")
  tab.click("Snail")
  expect tab.has_text(css("body"), "couldn't be saved")
}

test "Back doesn't lose a drawing that there was no room to save" {
  tab = open_tab(link_to_mast)
  tab.visit("/#lime.a0g8a0f0")
  tab.set_storage_full(true)
  tab.click("Snail")
  tab.back()
  expect tab.count(css(".pole")) == 1
  if each(true, false) { tab.click("Undo") } else { tab.forward() }
  expect tab.count(css(".pole")) == 5
}

test "Back doesn't lose a snip that there was no room to save, though a reload does" {
  set_time_limit(2m)
  tab = quiet_tab()
  play(tab, ["Heart"])
  tab.set_storage_full(true)
  play(tab, ["Snip tightest"])
  tab.visit(link_to_mast)
  tab.back()
  expect cords_in(tab) == [1, 2, 4, 5]
  tab.reload()
  expect tab.count(css(".pole")) == 3 and cords_in(tab) == []
}

test "a snip doesn't save over a drawing that there was no room to put in the album" {
  set_time_limit(2m)
  tab = quiet_tab()
  tab.click("Heart")
  tab.set_storage_full(true)
  tab.click("Snail")
  wait(1s)
  tab.click("Snip tightest")
  tab.set_storage_full(false)
  tab.click("Snip tightest")
  tab.reload()
  expect tab.count(css(".pole")) == 5 and tab.is_enabled("Undo")
  tab.click("Undo")
  expect tab.count(css(".pole")) == 3
}

test "a drawing that had no room is saved by later play, unless another tab has saved since" {
  set_time_limit(2m)
  (tab, other) = (quiet_tab(), quiet_tab())
  tab.click("Heart")

  // With the larger room, the Heart fits in the album, but the Snail doesn't fit in its place.
  leave_room(tab, each(0, 450))
  tab.click("Snail")
  expect tab.has_text(role(:alert), "couldn't be saved")
  leave_room(tab, 50_000)
  is_overtaken = each(false, true)
  if is_overtaken { other.click("Cat") }
  tab.click("Gust")
  if is_overtaken {
    expect drawings_kept(tab) == [Sample.cat, :heart].map(sample => code_of(sample.sketch()))
    tab.click("Lagoon")
  }

  expect not tab.has_text(css("body"), "couldn't be saved")
  expect length_and_dye(open_tab("/")) == length_and_dye(tab)
  expect drawings_kept(tab).size == if is_overtaken { 3 } else { 2 }
}

test "a full album loses nothing to a drawing that there's no room for" {
  set_time_limit(2m)
  tab = open_blank_tab()
  codes = List.filled_by(100, i => "rose.a0g8a0fk.{in_base_32(400 + i, 2)}g8e0f0")
  tab.store(:local, "album", album_text(codes))
  tab.store(:local, "tent", json.encode(short_mast_code))
  tab.visit("/")
  leave_room(tab, each(0, 100))
  kept = drawings_kept(tab)
  tab.click("Whale")
  expect drawings_kept(tab) == kept and tab.has_text(role(:alert), "couldn't be saved")
}

test "however little room there is, two tabs lose no saved drawing, and say when they can't save" {
  set_time_limit(10m)
  tabs = [quiet_tab(), quiet_tab()]
  for tab in tabs { tab.set_frame_rate(2) }
  for label in ["Cat", "Heart", "Snail"] { tabs[0].click(label) }
  var rng = random.new(each(0..4))
  for step in shuffled_steps(edit rng) + [:borrow(:onion), :recolor(:heather)] {
    tab = tabs[rng.below(2)]
    room = [0, 0, 100, 450, 600, 50_000][rng.below(6)]
    leave_room(tab, room)
    (kept, before) = (drawings_kept(tab), length_and_dye(tab))
    take_step(tab, step)
    now_kept = drawings_kept(tab)
    expect kept.filter(drawing => not now_kept.has(drawing)) == []
    expect Set.of(now_kept).size == now_kept.size

    if step is :borrow(_) | :recolor(_) | :clear and length_and_dye(tab) != before {
      fresh = open_tab("/")
      is_saved = length_and_dye(fresh) == length_and_dye(tab)
      fresh.close()
      expect is_saved or (room < 50_000 and tab.has_text(role(:alert), "couldn't be saved"))
    }
  }
}
