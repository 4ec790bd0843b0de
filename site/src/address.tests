// Copy link, and what the page writes in the address.
import random
import test_tabs { css, open_tab, wait }
import ./code { code_of }
import ./page_helpers {
  LockedCopier, come_to_rest, cords_in, expect_to_show, link_from, link_to_mast, play, quiet_tab,
  sight_of,
}
import ./samples { Sample }
import ./session_helpers { shuffled_steps, take_step }

with test_tabs

test "a copied link pitches the same tent for a friend" {
  tab = open_tab("/")
  tab.click("Snail")
  tab.click("Copy link")
  (_, code) = (tab.copied() else "").cut('#')
  friend = open_tab("/#{code else ""}", browser: "friend")
  expect friend.count(css(".pole")) == 5 and friend.attribute("Lime", "aria-pressed") == "true"
}

test "a link that's copied in a gust settles from that shape, with no wind" {
  set_time_limit(2m)
  tab = quiet_tab()
  play(tab, ["Heart"])
  tab.click("Gust")
  wait(1200ms)
  blown = sight_of(tab)
  friend = quiet_tab(link_from(tab), browser: "friend")
  expect_to_show(friend, blown)
  expect friend.count(css(".wind")) == 0
  come_to_rest(friend)
  expect cords_in(friend) == blown.cords and friend.has_text(css(".news"), "Pitched!")
}

test "a link that can't be copied goes in the address bar, and the tent keeps its cords"
    with Copier = LockedCopier {} {
  tab = open_tab("/")
  wait(1s)
  tab.click("Copy link")
  expect tab.has_text(css(".toast"), "address bar") and tab.address().starts_with("/#cornflower.")
  expect tab.count(css(".cord")) == 2
  tab.visit(link_to_mast)
  expect tab.count(css(".pole")) == 1
}

test "a link that's put in the address keeps the rest of it, and opens the tent"
    with Copier = LockedCopier {} {
  page = each("/tent", "/index.html?from=a%20friend&x=%2F", `/?from=a\b`)
  link = page + link_to_mast[1..]
  tab = open_tab(link)
  tab.click("Heart")
  expect tab.address() == page
  tab.click("Undo")
  expect tab.address() == link
  tab.click("Snail")
  tab.click("Copy link")
  expect tab.address() == "{page}#{code_of(Sample.snail.sketch())}"
  expect open_tab(tab.address(), browser: "friend").count(css(".pole")) == 5
}

test "whatever is done, the address and a copied link only ever change from the # on" {
  set_time_limit(3m)
  (seed, page) = each((0, "/tent"), (1, "/index.html?from=a%20friend&x=%2F"), (2, "/?tent"))
  tab = open_tab(page + link_to_mast[1..])
  var rng = random.new(seed)
  for step in shuffled_steps(edit rng) {
    take_step(tab, step, page: page)
    expect (step, tab.address().cut('#').0) == (step, page)
    tab.press("c")
    expect tab.copied() is none or (tab.copied() else "").contains(".test{page}#")
  }

  expect tab.copied() is not none
}
