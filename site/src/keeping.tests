import random
import test_tabs { BrowserTab, css, open_blank_tab, open_tab, role, wait }
import ./code { code_of, in_base_32 }
import ./helpers { short_mast_code }
import ./page_helpers {
  album_text, come_to_rest, cords_in, drag, expect_to_show, length_and_dye, link_from, link_to_mast,
  play, quiet_tab, sight_of, stored_in,
}
import ./samples { Sample }
import ./session_helpers { shuffled_steps, take_step }

with test_tabs

test "a tent and its color are still there after a reload" {
  tab = open_tab("/")
  tab.click("Heart")
  tab.click("Lime")
  tab.reload()
  expect tab.count(css(".pole")) == 3 and tab.attribute("Lime", "aria-pressed") == "true"
}

test "Back doesn't lose a drawing that there was no room to save" {
  tab = open_tab(link_to_mast)
  tab.visit("/#lime.a0g8a0f0")
  tab.set_storage_full(true)
  tab.click("Snail")
  tab.back()
  expect tab.count(css(".pole")) == 1
  if each(true, false) { tab.click("Undo") } else { tab.forward() }
  expect tab.count(css(".pole")) == 5
}

test "with no room to save, the page says so, and Undo still works" {
  tab = open_tab("/")
  tab.click("Heart")
  tab.set_storage_full(true)
  tab.click("Snail")
  expect tab.count(css(".pole")) == 5 and tab.has_text(role(:alert), "save")
  tab.click("Undo")
  expect tab.count(css(".pole")) == 3
}

test "a reload or a link shows a snipped tent as it stands, and any other goes up afresh" {
  set_time_limit(2m)
  tab = quiet_tab()
  play(tab, ["Whale"])
  plain = link_from(tab)
  expect plain == "/#{code_of(Sample.whale.sketch())}"
  play(tab, ["Snip tightest"])
  flattened = sight_of(tab)
  tab.reload()
  friend = quiet_tab(link_from(tab), browser: "friend")
  for _ in 0..2 {
    expect_to_show(tab, flattened)
    expect_to_show(friend, flattened)
    wait(10s)
  }

  tab.click("Pitch afresh")
  expect tab.count(css(".coil")) == 24 and link_from(tab) == plain
  tab.click("Undo")
  expect_to_show(tab, flattened)
}

test "Undo of the only snip saves the tent as one that hasn't been played with" {
  set_time_limit(2m)
  tab = quiet_tab()
  tab.click("Heart")
  (plain, stored) = (link_from(tab), stored_in(tab))
  wait(1s)
  tab.click("Snip tightest")
  expect link_from(tab) != plain and stored_in(tab) != stored
  tab.click("Undo")
  expect link_from(tab) == plain and stored_in(tab) == stored
}

test "a gust or a tug is saved once it starts, and so is a rigging, which goes on after a reload" {
  set_time_limit(2m)
  tab = quiet_tab()
  play(tab, ["Heart"])
  if each(true, false) {
    tab.click("Gust")
  } else {
    tab.click("Tug")
    drag(tab, [(230, 370), (200, 400)])
  }

  tab.reload()
  tab.click("Sound")
  expect cords_in(tab) == [1, 2, 3, 4, 5]
  for _ in 0..5 { tab.click("Snip tightest") }
  tab.click("Rig again")
  tab.reload()
  expect cords_in(tab) == [] and tab.count(css(".cloth")) == 3
  wait(1s)
  expect cords_in(tab) != []
}

test "a tent that only goes up saves nothing over another tab's snips" {
  set_time_limit(2m)
  idle = quiet_tab()
  tab = quiet_tab()
  wait(600ms)
  tab.click("Snip tightest")
  tab.close()
  stored = stored_in(idle)
  come_to_rest(idle)
  play(idle, ["Pitch afresh"])
  expect stored[0] is not none and stored_in(idle) == stored
}

test "a snip doesn't save over a drawing that there was no room to put in the album" {
  set_time_limit(2m)
  tab = quiet_tab()
  tab.click("Heart")
  tab.set_storage_full(true)
  tab.click("Snail")
  wait(1s)
  tab.click("Snip tightest")
  tab.set_storage_full(false)
  tab.click("Snip tightest")
  tab.reload()
  expect tab.count(css(".pole")) == 5 and tab.is_enabled("Undo")
  tab.click("Undo")
  expect tab.count(css(".pole")) == 3
}

// Chromium keeps 5 Mi characters for a site, counting the keys. Stet takes just under 110 of them
// for a key of its own, which a test can't see.
const quota = 5 * 1024 * 1024 - 110

// Fills the site's storage until just `room` more characters fit. A shorter text can still replace
// a longer one, which `set_storage_full` doesn't allow.
fn leave_room(tab: BrowserTab, room: Int) {
  // Only Chromium has the limit, and measuring something moves the test there.
  _ = tab.bounding_box(css("main"))
  bulk = quota - 200_000
  if not tab.stored_keys(:local).has("bulk") { tab.store(:local, "bulk", "x".repeat(bulk - 4)) }
  others = tab.stored_keys(:local).filter(key => key != "bulk" and key != "rest")
  used = others.sum(key => key.size + (tab.stored(:local, key) else "").size)
  tab.store(:local, "rest", "x".repeat(quota - bulk - used - room - 4))
}

test "with no room to keep a drawing, it isn't saved over, and the page says so" {
  set_time_limit(2m)
  tab = quiet_tab()
  tab.click("Cat")
  drag(tab, [(120, 520), (120, 300)])
  leave_room(tab, 0)
  tab.press("n")
  expect tab.count(css(".pole")) == 0 and tab.has_text(role(:alert), "couldn't be saved")
  tab.reload()
  expect tab.count(css(".pole")) == 7 and tab.texts(css("dd"))[1] == "22.6 m"
}

test "each drawing that can't be saved says so, even once the notice has been dismissed" {
  tab = open_tab("/")
  tab.click("Heart")
  tab.set_storage_full(true)
  tab.click("Cat")
  tab.click("Dismiss")
  tab.click("Gust")
  expect not tab.has_text(css("body"), "couldn't be saved")
  tab.click("Snail")
  expect tab.has_text(css("body"), "couldn't be saved")
}

test "a drawing that was saved while the page slept is saved over like any other" {
  tab = open_tab("/")
  tab.click("Heart")
  tab.store(:local, "tent", json.encode(short_mast_code), is_heard: false)
  tab.click("Heart")
  expect drawings_kept(tab) == [code_of(Sample.heart.sketch()), short_mast_code]
}

// Every drawing that a reload could find. The saved one comes first.
fn drawings_kept(tab: BrowserTab) -> List<Text> {
  saved_tent = json.decode<Text>(tab.stored(:local, "tent") else `""`)
  saved_album = json.decode<Album>(tab.stored(:local, "album") else `{"codes":[]}`)
  ([saved_tent] + saved_album.codes).map(code => code.cut('-').0)
}

test "however little room there is, two tabs lose no saved drawing, and say when they can't save" {
  set_time_limit(10m)
  tabs = [quiet_tab(), quiet_tab()]
  for tab in tabs { tab.set_frame_rate(2) }
  for label in ["Cat", "Heart", "Snail"] { tabs[0].click(label) }
  var rng = random.new(each(0..4))
  for step in shuffled_steps(edit rng) + [:borrow(:onion), :recolor(:heather)] {
    tab = tabs[rng.below(2)]
    room = [0, 0, 100, 450, 600, 50_000][rng.below(6)]
    leave_room(tab, room)
    (kept, before) = (drawings_kept(tab), length_and_dye(tab))
    take_step(tab, step)
    now_kept = drawings_kept(tab)
    expect kept.filter(drawing => not now_kept.has(drawing)) == []
    expect Set.of(now_kept).size == now_kept.size

    if step is :borrow(_) | :recolor(_) | :clear and length_and_dye(tab) != before {
      fresh = open_tab("/")
      is_saved = length_and_dye(fresh) == length_and_dye(tab)
      fresh.close()
      expect is_saved or (room < 50_000 and tab.has_text(role(:alert), "couldn't be saved"))
    }
  }
}

test "a full album loses nothing to a drawing that there's no room for" {
  set_time_limit(2m)
  tab = open_blank_tab()
  codes = List.filled_by(100, i => "rose.a0g8a0fk.{in_base_32(400 + i, 2)}g8e0f0")
  tab.store(:local, "album", album_text(codes))
  tab.store(:local, "tent", json.encode(short_mast_code))
  tab.visit("/")
  leave_room(tab, each(0, 100))
  kept = drawings_kept(tab)
  tab.click("Whale")
  expect drawings_kept(tab) == kept and tab.has_text(role(:alert), "couldn't be saved")
}

test "a drawing that had no room is saved by later play, unless another tab has saved since" {
  set_time_limit(2m)
  (tab, other) = (quiet_tab(), quiet_tab())
  tab.click("Heart")

  // With the larger room, the Heart fits in the album, but the Snail doesn't fit in its place.
  leave_room(tab, each(0, 450))
  tab.click("Snail")
  expect tab.has_text(role(:alert), "couldn't be saved")
  leave_room(tab, 50_000)
  is_overtaken = each(false, true)
  if is_overtaken { other.click("Cat") }
  tab.click("Gust")
  if is_overtaken {
    expect drawings_kept(tab) == [Sample.cat, :heart].map(sample => code_of(sample.sketch()))
    tab.click("Lagoon")
  }

  expect not tab.has_text(css("body"), "couldn't be saved")
  expect length_and_dye(open_tab("/")) == length_and_dye(tab)
  expect drawings_kept(tab).size == if is_overtaken { 3 } else { 2 }
}
