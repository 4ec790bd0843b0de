// When a tent is saved, and what a reload shows. full_storage.tests has the saves that find no
// room.
import test_tabs { css, open_blank_tab, open_tab, wait }
import ./code { code_of }
import ./helpers { short_mast_code }
import ./page_helpers {
  come_to_rest, cords_in, drag, drawings_kept, expect_to_show, link_from, play, quiet_tab, sight_of,
  stored_in,
}
import ./samples { Sample }

with test_tabs

test "a tent and its color are still there after a reload" {
  tab = open_tab("/")
  tab.click("Heart")
  tab.click("Lime")
  tab.reload()
  expect tab.count(css(".pole")) == 3 and tab.attribute("Lime", "aria-pressed") == "true"
}

test "a reload or a link shows a snipped tent as it stands, and any other goes up afresh" {
  set_time_limit(2m)
  tab = quiet_tab()
  play(tab, ["Whale"])
  plain = link_from(tab)
  expect plain == "/#{code_of(Sample.whale.sketch())}"
  play(tab, ["Snip tightest"])
  flattened = sight_of(tab)
  tab.reload()
  friend = quiet_tab(link_from(tab), browser: "friend")
  for _ in 0..2 {
    expect_to_show(tab, flattened)
    expect_to_show(friend, flattened)
    wait(10s)
  }

  tab.click("Pitch afresh")
  expect tab.count(css(".coil")) == 24 and link_from(tab) == plain
  tab.click("Undo")
  expect_to_show(tab, flattened)
}

test "a gust or a tug is saved once it starts, and so is a rigging, which goes on after a reload" {
  set_time_limit(2m)
  tab = quiet_tab()
  play(tab, ["Heart"])
  if each(true, false) {
    tab.click("Gust")
  } else {
    tab.click("Tug")
    drag(tab, [(230, 370), (200, 400)])
  }

  tab.reload()
  tab.click("Sound")
  expect cords_in(tab) == [1, 2, 3, 4, 5]
  for _ in 0..5 { tab.click("Snip tightest") }
  tab.click("Rig again")
  tab.reload()
  expect cords_in(tab) == [] and tab.count(css(".cloth")) == 3
  wait(1s)
  expect cords_in(tab) != []
}

test "Undo of the only snip saves the tent as one that hasn't been played with" {
  set_time_limit(2m)
  tab = quiet_tab()
  tab.click("Heart")
  (plain, stored) = (link_from(tab), stored_in(tab))
  wait(1s)
  tab.click("Snip tightest")
  expect link_from(tab) != plain and stored_in(tab) != stored
  tab.click("Undo")
  expect link_from(tab) == plain and stored_in(tab) == stored
}

test "a tent that only goes up saves nothing over another tab's snips" {
  set_time_limit(2m)
  idle = quiet_tab()
  tab = quiet_tab()
  wait(600ms)
  tab.click("Snip tightest")
  tab.close()
  stored = stored_in(idle)
  come_to_rest(idle)
  play(idle, ["Pitch afresh"])
  expect stored[0] is not none and stored_in(idle) == stored
}

test "play doesn't save over a drawing that can't be read" {
  tab = open_blank_tab()
  tab.store(:local, "tent", `"tartan.a0g8a0fk"`)
  tab.visit("/")
  tab.click("Gust")
  expect tab.count(css(".wind")) > 0 and tab.stored(:local, "tent") == `"tartan.a0g8a0fk"`
}

test "a drawing that was saved while the page slept is saved over like any other" {
  tab = open_tab("/")
  tab.click("Heart")
  tab.store(:local, "tent", json.encode(short_mast_code), is_heard: false)
  tab.click("Heart")
  expect drawings_kept(tab) == [code_of(Sample.heart.sketch()), short_mast_code]
}
