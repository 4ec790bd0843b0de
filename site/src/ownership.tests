// A tent from a link is a friend's, and saves nothing, until you change its drawing or color.
import json
import test_tabs { BrowserTab, css, open_tab, wait }
import ./helpers { short_mast_line }
import ./page_helpers {
  come_to_rest, cords_in, dye_in, expect_to_show, joints_of_pole, link_from, link_to_mast, play,
  quiet_tab, sight_of, stored_in,
}

with test_tabs

fn link_to_bare_heart() -> Text {
  friend = quiet_tab(browser: "friend")
  friend.click("Heart")
  wait(600ms)
  play(friend, ["Snip tightest"])
  link = link_from(friend)
  friend.close()
  link
}

test "looking at a friend's tent doesn't lose your own" {
  open_tab("/").click("Heart")
  tab = open_tab(link_to_mast)
  expect tab.count(css(".pole")) == 1
  expect open_tab("/").count(css(".pole")) == 3
  tab.click("Undo")
  tab.reload()
  expect tab.count(css(".pole")) == 3
}

test "choosing the color that a friend's tent already has doesn't make it yours" {
  open_tab("/").click("Heart")
  open_tab(link_to_mast).click("Rose")
  expect open_tab("/").count(css(".pole")) == 3
}

test "playing saves nothing over your own cords from a friend's, or over another tab's drawing" {
  set_time_limit(3m)
  link = link_to_bare_heart()
  tab = quiet_tab()
  play(tab, ["Heart", "Snip tightest"])
  (own, stored) = (sight_of(tab), stored_in(tab))
  tab.visit(link)
  expect cords_in(tab) == []
  for label in ["Rig again", "Undo", "Pitch afresh", "Undo"] {
    play(tab, [label])
    expect stored_in(tab) == stored and tab.address() == link
  }

  expect_to_show(open_tab("/"), own)
  tab.back()
  expect_to_show(tab, own)

  open_tab("/").click("Cat")
  with_cat = stored_in(tab)
  for label in ["Snip tightest", "Undo", "Redo", "Pitch afresh"] {
    play(tab, [label])
    expect stored_in(tab) == with_cat
  }

  expect open_tab("/").count(css(".pole")) == 6
}

test "a friend's tent is still theirs after Undo and Redo, until you change it" {
  set_time_limit(2m)
  link = link_to_bare_heart()
  tab = quiet_tab()
  tab.click("Cat")
  stored = stored_in(tab)
  tab.visit(link)
  tab.click("Undo")
  expect tab.count(css(".pole")) == 6 and tab.address() == "/"
  tab.click("Redo")
  tab.click("Rig again")
  wait(600ms)
  expect tab.address() == link and stored_in(tab) == stored

  tab.click("Lime")
  expect tab.address() == "/" and open_tab("/").count(css(".cord")) == 1
  tab.click("Undo")
  tab.click("Undo")
  expect tab.address() == "/" and tab.stored(:local, "tent") == "\"{link[2..]}\""
}

test "Undo saves your own tent again, even if it comes by way of a friend's that looks the same" {
  set_time_limit(2m)
  link = link_to_bare_heart()
  tab = quiet_tab()
  tab.click("Heart")
  own = tab.stored(:local, "tent")
  tab.visit(link)
  for label in ["New tent", "Undo", "Undo"] { tab.click(label) }
  expect tab.stored(:local, "tent") == own and tab.address() == "/"
}

// The foot of the one mast that's showing, its color, and the address.
fn mast_in(tab: BrowserTab) -> (F64, Text, Text) {
  expect tab.count(css(".pole")) == 1
  (joints_of_pole(tab, 0)[0].x, dye_in(tab) else "", tab.address())
}

fn paste(tab: BrowserTab, link: Str) {
  tab.visit(link)
  come_to_rest(tab)
}

test "changing one friend's tent makes it yours, and leaves an earlier link's tent theirs" {
  set_time_limit(2m)
  tab = quiet_tab()
  play(tab, ["Cat"])
  for link in [link_to_mast, "/#lime.b0g8b0fk"] { paste(tab, link) }
  play(tab, ["Lagoon", "Undo"])
  expect mast_in(tab) == (352.0, "Lime", "/") and tab.stored(:local, "tent") == `"lime.b0g8b0fk"`
  play(tab, ["Undo"])
  expect mast_in(tab) == (320.0, "Rose", link_to_mast)
  expect tab.stored(:local, "tent") == `"lime.b0g8b0fk"`
  play(tab, ["Redo"])
  expect mast_in(tab) == (352.0, "Lime", "/")
}

test "a link that's pasted again is a friend's again, though you had made its tent yours" {
  set_time_limit(2m)
  tab = quiet_tab(link_to_mast)
  come_to_rest(tab)
  play(tab, ["Lime"])
  paste(tab, link_to_mast)
  expect mast_in(tab) == (320.0, "Rose", link_to_mast)
  play(tab, ["Undo"])
  expect mast_in(tab) == (320.0, "Lime", "/")
  play(tab, ["Redo"])
  expect mast_in(tab) == (320.0, "Rose", link_to_mast)
  play(tab, ["Gust"])
  expect tab.stored(:local, "tent") == json.encode("lime.{short_mast_line}")
}
