import random
import test_tabs { css, open_blank_tab, open_tab }
import ./helpers { short_mast_code }
import ./page_helpers {
  album_text, expect_to_show, length_and_dye, link_to_mast, play, quiet_tab, sight_of,
}
import ./session_helpers { shuffled_steps, take_step }

fn after_save(codes: List<Text>, replaced: Str, saved: Str) -> List<Text> {
  var album = Album { codes }
  album.note_save(replaced, saved)
  album.codes
}

test after_save {
  [], "", "cat"                      => []  // Nothing was saved before.
  ["cat"], "pod", "pod"              => ["cat"]
  ["cat"], "pod", "heart"            => ["cat", "pod"]
  ["cat", "pod"], "heart", "cat"     => ["pod", "heart"]
  ["cat", "pod"], "cat", "heart"     => ["pod", "cat"]
  ["cat"], "pod-a", "pod-b"          => ["cat"]  // What follows a dash is how the tent stands.
  ["cat-a", "pod"], "cat-b", "heart" => ["pod", "cat-b"]
  ["cat-a"], "pod-a", "cat-b"        => ["pod-a"]
}

test "a full album forgets its oldest drawing for a new one, and none for an Undo" {
  full = List.filled_by(100, i => "{i}")
  expect after_save(full, "saved", "new") == List.filled_by(99, i => "{i + 1}") + ["saved"]
  expect after_save(full, "saved", "99") == List.filled_by(99, i => "{i}") + ["saved"]
}

test "after a reload, Undo goes through drawings as they were last saved, and not through snips"
    with test_tabs {
  set_time_limit(2m)
  tab = quiet_tab()
  play(tab, ["Tree pod", "Snip tightest"])
  pod = sight_of(tab)
  play(tab, ["Cat", "Heart"])
  for _ in 0..3 { tab.click("Snip tightest") }
  tab.reload()
  expect tab.count(css(".cord")) == 2
  tab.click("Undo")
  expect tab.count(css(".pole")) == 6 and tab.count(css(".cord")) == 0
  tab.click("Undo")
  expect_to_show(tab, pod)
  expect tab.is_disabled("Undo")
}

test "a drawing that was cleared, or left for a friend's, can be brought back after a reload"
    with test_tabs {
  open_tab("/").click("Heart")
  tab = open_tab(link_to_mast)
  tab.click(each("Lime", "New tent"))
  tab.reload()
  expect tab.count(css(".pole")) < 3 and tab.is_enabled("Undo")
  tab.click("Undo")
  expect tab.count(css(".pole")) == 3
}

test "a drawing that another tab has saved over can be brought back" with test_tabs {
  tab = open_tab("/")
  other = open_tab("/")
  other.click("Heart")
  other.close()
  tab.click("Lime")
  tab.reload()
  expect tab.count(css(".pole")) == 6 and tab.is_enabled("Undo")
  tab.click("Undo")
  expect tab.count(css(".pole")) == 3
}

test "a saved drawing that can't be read is kept, and Undo gets past it" with test_tabs {
  tab = open_blank_tab()
  tab.store(:local, "album", album_text([short_mast_code]))
  tab.store(:local, "tent", `"tartan.a0g8a0fk"`)
  tab.visit("/")
  tab.click("Heart")
  expect tab.stored(:local, "album") == album_text([short_mast_code, "tartan.a0g8a0fk"])
  tab.reload()
  tab.click("Undo")
  expect tab.has_text(css(".toast"), "damaged") and tab.count(css(".pole")) == 3
  tab.click("Undo")
  expect tab.count(css(".pole")) == 1
}

test "whatever two tabs do, all that was made in them can be found by Undo" with test_tabs {
  set_time_limit(3m)
  tabs = [open_tab("/"), open_tab("/")]
  var rng = random.new(each(0..6)), made = List<(Text, Text?)>()
  for step in shuffled_steps(edit rng) {
    tab = tabs[rng.below(2)]
    before = length_and_dye(tab)
    take_step(tab, step)
    if step is :borrow(_) | :recolor(_) and length_and_dye(tab) != before {
      made.push(length_and_dye(tab))
    }
  }

  next_day = open_tab("/")
  var found: List<(Text, Text?)> = [length_and_dye(next_day)]
  while next_day.is_enabled("Undo") {
    next_day.click("Undo")
    found.push(length_and_dye(next_day))
  }

  expect made.filter(drawing => not found.has(drawing)) == []
}
