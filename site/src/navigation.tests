// Back, Forward and a pasted link.
import json
import random
import test_tabs { css, open_tab, wait }
import ./code { code_of }
import ./helpers { short_mast_code }
import ./page_helpers {
  cords_in, expect_to_show, length_and_dye, link_from, link_to_mast, play, quiet_tab, sight_of,
  stored_in,
}
import ./samples { Sample }
import ./session_helpers { shuffled_steps, take_step }

with test_tabs

test "Back returns from a friend's tent to your own, and Forward goes to theirs again" {
  tab = open_tab("/")
  tab.click("Heart")
  tab.visit(link_to_mast)
  expect tab.count(css(".pole")) == 1 and open_tab("/").count(css(".pole")) == 3
  tab.back()
  expect tab.count(css(".pole")) == 3 and open_tab("/").count(css(".pole")) == 3
  tab.forward()
  expect tab.count(css(".pole")) == 1 and open_tab("/").count(css(".pole")) == 3
}

test "Back and Forward leave the tent as it is if they come to the same tent" {
  tab = open_tab("/")
  tab.visit("/#{code_of(Sample.whale.sketch())}")
  wait(1500ms)
  for is_back in [true, false] {
    if is_back { tab.back() } else { tab.forward() }
    expect tab.count(css(".cord")) == 3 and tab.is_disabled("Undo")
  }
}

test "a pasted link, Back and Forward show their own tents, even if only the cords differ" {
  set_time_limit(2m)
  tab = quiet_tab()
  play(tab, ["Heart", "Snip tightest"])
  (first, first_link) = (sight_of(tab), link_from(tab))
  play(tab, ["Snip tightest"])
  (second, second_link) = (sight_of(tab), link_from(tab))

  friend = quiet_tab(first_link, browser: "friend")
  friend.visit(second_link)
  expect_to_show(friend, second)
  friend.back()
  expect_to_show(friend, first)
  friend.click("Snip tightest")
  friend.forward()
  expect_to_show(friend, second)
  friend.click("Undo")
  expect cords_in(friend).size == 3 and cords_in(friend).all(id => first.cords.has(id))
}

test "Back shows what was saved while the page was asleep" {
  tab = open_tab("/")
  tab.visit("/#{code_of(Sample.heart.sketch())}")
  tab.store(:local, "tent", json.encode(short_mast_code), is_heard: false)
  tab.back()
  expect tab.count(css(".pole")) == 1
}

test "at any address, Back and Forward show what a new tab would, and save nothing" {
  set_time_limit(3m)
  (tab, other) = (open_tab("/"), open_tab("/"))
  var rng = random.new(each(0..3))

  // A change to a link's tent takes it out of the address, so the first two leave three alike.
  links = ["/#lime.a0g8a0fk", "/#rose.b0g8b0fk", "/#rose.a0g8a0f", link_to_mast, "/#lime.a0g8a0f0"]
  for i, link in links {
    tab.visit(link)
    if i < 2 { tab.click(Sample.all[rng.below(6)].label) }
  }

  changes = shuffled_steps(edit rng)
  for i in 0..2 * links.size {
    take_step(other, changes[i])
    stored = stored_in(tab)
    if i < links.size { tab.back() } else { tab.forward() }
    fresh = open_tab(tab.address())
    expect (i, length_and_dye(tab)) == (i, length_and_dye(fresh)) and stored_in(tab) == stored
    fresh.close()
  }
}

test "a damaged link says so, and leaves the usual tent" {
  tab = open_tab("/#rose.a0g8a0f")
  expect tab.has_text(css(".toast"), "damaged") and tab.count(css(".pole")) == 6
  expect tab.count(css(".toast")) == 1
}
