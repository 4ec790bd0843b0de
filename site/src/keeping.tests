import random
import test_tabs { BrowserTab, css, open_blank_tab, open_tab, role, wait }
import ./code { code_of, in_base_32 }
import ./helpers { short_mast_code }
import ./page_helpers {
  LockedCopier, album_text, come_to_rest, cords_add_up, cords_in, drag, expect_to_show,
  length_and_dye, link_from, link_to_mast, play, quiet_tab, sight_of, stored_in,
}
import ./samples { Sample }
import ./session_helpers { shuffled_steps, take_step }

with test_tabs

test "a tent and its color are still there after a reload" {
  tab = open_tab("/")
  tab.click("Heart")
  tab.click("Lime")
  tab.reload()
  expect tab.count(css(".pole")) == 3 and tab.attribute("Lime", "aria-pressed") == "true"
}

test "a copied link pitches the same tent for a friend" {
  tab = open_tab("/")
  tab.click("Snail")
  tab.click("Copy link")
  (_, code) = (tab.copied() else "").cut('#')
  friend = open_tab("/#{code else ""}", browser: "friend")
  expect friend.count(css(".pole")) == 5 and friend.attribute("Lime", "aria-pressed") == "true"
}

test "a link that can't be copied goes in the address bar, and the tent keeps its cords"
    with Copier = LockedCopier {} {
  tab = open_tab("/")
  wait(1s)
  tab.click("Copy link")
  expect tab.has_text(css(".toast"), "address bar") and tab.address().starts_with("/#cornflower.")
  expect tab.count(css(".cord")) == 2
  tab.visit(link_to_mast)
  expect tab.count(css(".pole")) == 1
}

test "looking at a friend's tent doesn't lose your own" {
  open_tab("/").click("Heart")
  tab = open_tab(link_to_mast)
  expect tab.count(css(".pole")) == 1
  expect open_tab("/").count(css(".pole")) == 3
  tab.click("Undo")
  tab.reload()
  expect tab.count(css(".pole")) == 3
}

test "Back returns from a friend's tent to your own, and Forward goes to theirs again" {
  tab = open_tab("/")
  tab.click("Heart")
  tab.visit(link_to_mast)
  expect tab.count(css(".pole")) == 1 and open_tab("/").count(css(".pole")) == 3
  tab.back()
  expect tab.count(css(".pole")) == 3 and open_tab("/").count(css(".pole")) == 3
  tab.forward()
  expect tab.count(css(".pole")) == 1 and open_tab("/").count(css(".pole")) == 3
}

test "Back and Forward leave the tent as it is if they come to the same tent" {
  tab = open_tab("/")
  tab.visit("/#{code_of(Sample.whale.sketch())}")
  wait(1500ms)
  for is_back in [true, false] {
    if is_back { tab.back() } else { tab.forward() }
    expect tab.count(css(".cord")) == 3 and tab.is_disabled("Undo")
  }
}

test "Back shows what was saved while the page was asleep" {
  tab = open_tab("/")
  tab.visit("/#{code_of(Sample.heart.sketch())}")
  tab.store(:local, "tent", json.encode(short_mast_code), is_heard: false)
  tab.back()
  expect tab.count(css(".pole")) == 1
}

test "Back doesn't lose a drawing that there was no room to save" {
  tab = open_tab(link_to_mast)
  tab.visit("/#lime.a0g8a0f0")
  tab.set_storage_full(true)
  tab.click("Snail")
  tab.back()
  expect tab.count(css(".pole")) == 1
  if each(true, false) { tab.click("Undo") } else { tab.forward() }
  expect tab.count(css(".pole")) == 5
}

test "a damaged link says so, and leaves the usual tent" {
  tab = open_tab("/#rose.a0g8a0f")
  expect tab.has_text(css(".toast"), "damaged") and tab.count(css(".pole")) == 6
  expect tab.count(css(".toast")) == 1
}

test "choosing the color that a friend's tent already has doesn't make it yours" {
  open_tab("/").click("Heart")
  open_tab(link_to_mast).click("Rose")
  expect open_tab("/").count(css(".pole")) == 3
}

test "with no room to save, the page says so, and Undo still works" {
  tab = open_tab("/")
  tab.click("Heart")
  tab.set_storage_full(true)
  tab.click("Snail")
  expect tab.count(css(".pole")) == 5 and tab.has_text(role(:alert), "save")
  tab.click("Undo")
  expect tab.count(css(".pole")) == 3
}

test "whatever is done, the address and a copied link only ever change from the # on" {
  set_time_limit(3m)
  (seed, page) = each((0, "/tent"), (1, "/index.html?from=a%20friend&x=%2F"), (2, "/?tent"))
  tab = open_tab(page + link_to_mast[1..])
  var rng = random.new(seed)
  for step in shuffled_steps(edit rng) {
    take_step(tab, step, page: page)
    expect (step, tab.address().cut('#').0) == (step, page)
    tab.press("c")
    expect tab.copied() is none or (tab.copied() else "").contains(".test{page}#")
  }

  expect tab.copied() is not none
}

test "a link that's put in the address keeps the rest of it, and opens the tent"
    with Copier = LockedCopier {} {
  page = each("/tent", "/index.html?from=a%20friend&x=%2F", `/?from=a\b`)
  link = page + link_to_mast[1..]
  tab = open_tab(link)
  tab.click("Heart")
  expect tab.address() == page
  tab.click("Undo")
  expect tab.address() == link
  tab.click("Snail")
  tab.click("Copy link")
  expect tab.address() == "{page}#{code_of(Sample.snail.sketch())}"
  expect open_tab(tab.address(), browser: "friend").count(css(".pole")) == 5
}

test "at any address, Back and Forward show what a new tab would, and save nothing" {
  set_time_limit(3m)
  (tab, other) = (open_tab("/"), open_tab("/"))
  var rng = random.new(each(0..3))

  // A change to a link's tent takes it out of the address, so the first two leave three alike.
  links = ["/#lime.a0g8a0fk", "/#rose.b0g8b0fk", "/#rose.a0g8a0f", link_to_mast, "/#lime.a0g8a0f0"]
  for i, link in links {
    tab.visit(link)
    if i < 2 { tab.click(Sample.all[rng.below(6)].label) }
  }

  changes = shuffled_steps(edit rng)
  for i in 0..2 * links.size {
    take_step(other, changes[i])
    stored = stored_in(tab)
    if i < links.size { tab.back() } else { tab.forward() }
    fresh = open_tab(tab.address())
    expect (i, length_and_dye(tab)) == (i, length_and_dye(fresh)) and stored_in(tab) == stored
    fresh.close()
  }
}

test "a reload or a link shows a snipped tent as it stands, and any other goes up afresh" {
  set_time_limit(2m)
  tab = quiet_tab()
  play(tab, ["Whale"])
  plain = link_from(tab)
  expect plain == "/#{code_of(Sample.whale.sketch())}"
  play(tab, ["Snip tightest"])
  flattened = sight_of(tab)
  tab.reload()
  friend = quiet_tab(link_from(tab), browser: "friend")
  for _ in 0..2 {
    expect_to_show(tab, flattened)
    expect_to_show(friend, flattened)
    wait(10s)
  }

  tab.click("Pitch afresh")
  expect tab.count(css(".coil")) == 24 and link_from(tab) == plain
  tab.click("Undo")
  expect_to_show(tab, flattened)
}

test "Undo of the only snip saves the tent as one that hasn't been played with" {
  set_time_limit(2m)
  tab = quiet_tab()
  tab.click("Heart")
  (plain, stored) = (link_from(tab), stored_in(tab))
  wait(1s)
  tab.click("Snip tightest")
  expect link_from(tab) != plain and stored_in(tab) != stored
  tab.click("Undo")
  expect link_from(tab) == plain and stored_in(tab) == stored
}

test "a link that's copied in a gust settles from that shape, with no wind" {
  set_time_limit(2m)
  tab = quiet_tab()
  play(tab, ["Heart"])
  tab.click("Gust")
  wait(1200ms)
  blown = sight_of(tab)
  friend = quiet_tab(link_from(tab), browser: "friend")
  expect_to_show(friend, blown)
  expect friend.count(css(".wind")) == 0
  come_to_rest(friend)
  expect cords_in(friend) == blown.cords and friend.has_text(css(".news"), "Pitched!")
}

test "a pasted link, Back and Forward show their own tents, even if only the cords differ" {
  set_time_limit(2m)
  tab = quiet_tab()
  play(tab, ["Heart", "Snip tightest"])
  (first, first_link) = (sight_of(tab), link_from(tab))
  play(tab, ["Snip tightest"])
  (second, second_link) = (sight_of(tab), link_from(tab))

  friend = quiet_tab(first_link, browser: "friend")
  friend.visit(second_link)
  expect_to_show(friend, second)
  friend.back()
  expect_to_show(friend, first)
  friend.click("Snip tightest")
  friend.forward()
  expect_to_show(friend, second)
  friend.click("Undo")
  expect cords_in(friend).size == 3 and cords_in(friend).all(id => first.cords.has(id))
}

// Each is a way to spoil the code of a snipped Heart, and what the page then says.
fn spoiled(code: Str) -> List<(Text, Text)> {
  [heart, phase, cords, shape] = code.split('-').list() else panic("it hasn't been played with")
  many = List.filled_by(25, i => "{cords.first_bytes(8)}{i + 1}").join(".")

  // The first pole is pegged at x = 520, and this is 620.
  moved = "jc00{shape.strip_prefix("g800") else panic("the peg has moved")}"
  [
    ("{heart}-{phase}-{many}-{shape}", "more than 24 cords"),
    ("{heart}-{phase}-{cords}.90h2000099-{shape}", "tied to thin air"),
    ("{heart}-{phase}-{cords}-{moved}", "off its peg"),
  ]
}

test "a link with impossible cords or shape is pitched afresh, says why, and saves nothing" {
  set_time_limit(2m)
  tab = quiet_tab(link_to_mast)
  expect tab.count(css(".pole")) == 1 and tab.count(css(".toast")) == 0
  play(tab, ["Heart", "Snip tightest"])
  stored = stored_in(tab)
  for (link, reason) in spoiled(link_from(tab)) {
    tab.visit(link)
    expect tab.texts(css(".toast")).count(toast => toast.contains(reason)) == 1
    expect tab.count(css(".pole")) == 3 and tab.count(css(".coil")) == 24
    come_to_rest(tab)
    expect cords_in(tab) == [1, 2, 3, 4, 5] and cords_add_up(tab) and stored_in(tab) == stored
  }
}

test "a saved tent with impossible cords or shape is pitched afresh, and says why" {
  set_time_limit(2m)
  tab = quiet_tab()
  play(tab, ["Heart", "Snip tightest"])
  codes = spoiled(link_from(tab)[2..])
  for (code, reason) in codes {
    tab.store(:local, "tent", "\"{code}\"")
    tab.reload()
    expect tab.count(css(".toast")) == 1 and tab.has_text(css(".toast"), reason)
    expect tab.count(css(".pole")) == 3 and tab.count(css(".coil")) == 24
  }

  // So is one from the album.
  tab.click("Cat")
  tab.reload()
  tab.click("Undo")
  expect tab.has_text(css(".toast"), "off its peg") and tab.count(css(".pole")) == 3
}

test "a gust or a tug is saved once it starts, and so is a rigging, which goes on after a reload" {
  set_time_limit(2m)
  tab = quiet_tab()
  play(tab, ["Heart"])
  if each(true, false) {
    tab.click("Gust")
  } else {
    tab.click("Tug")
    drag(tab, [(230, 370), (200, 400)])
  }

  tab.reload()
  tab.click("Sound")
  expect cords_in(tab) == [1, 2, 3, 4, 5]
  for _ in 0..5 { tab.click("Snip tightest") }
  tab.click("Rig again")
  tab.reload()
  expect cords_in(tab) == [] and tab.count(css(".cloth")) == 3
  wait(1s)
  expect cords_in(tab) != []
}

fn link_to_bare_heart() -> Text {
  friend = quiet_tab(browser: "friend")
  friend.click("Heart")
  wait(600ms)
  play(friend, ["Snip tightest"])
  link = link_from(friend)
  friend.close()
  link
}

test "playing saves nothing over your own cords from a friend's, or over another tab's drawing" {
  set_time_limit(3m)
  link = link_to_bare_heart()
  tab = quiet_tab()
  play(tab, ["Heart", "Snip tightest"])
  (own, stored) = (sight_of(tab), stored_in(tab))
  tab.visit(link)
  expect cords_in(tab) == []
  for label in ["Rig again", "Undo", "Pitch afresh", "Undo"] {
    play(tab, [label])
    expect stored_in(tab) == stored and tab.address() == link
  }

  expect_to_show(open_tab("/"), own)
  tab.back()
  expect_to_show(tab, own)

  open_tab("/").click("Cat")
  with_cat = stored_in(tab)
  for label in ["Snip tightest", "Undo", "Redo", "Pitch afresh"] {
    play(tab, [label])
    expect stored_in(tab) == with_cat
  }

  expect open_tab("/").count(css(".pole")) == 6
}

test "a friend's tent is still theirs after Undo and Redo, until you change it" {
  set_time_limit(2m)
  link = link_to_bare_heart()
  tab = quiet_tab()
  tab.click("Cat")
  stored = stored_in(tab)
  tab.visit(link)
  tab.click("Undo")
  expect tab.count(css(".pole")) == 6 and tab.address() == "/"
  tab.click("Redo")
  tab.click("Rig again")
  wait(600ms)
  expect tab.address() == link and stored_in(tab) == stored

  tab.click("Lime")
  expect tab.address() == "/" and open_tab("/").count(css(".cord")) == 1
  tab.click("Undo")
  tab.click("Undo")
  expect tab.address() == "/" and tab.stored(:local, "tent") == "\"{link[2..]}\""
}

test "a tent that only goes up saves nothing over another tab's snips" {
  set_time_limit(2m)
  idle = quiet_tab()
  tab = quiet_tab()
  wait(600ms)
  tab.click("Snip tightest")
  tab.close()
  stored = stored_in(idle)
  come_to_rest(idle)
  play(idle, ["Pitch afresh"])
  expect stored[0] is not none and stored_in(idle) == stored
}

test "Undo saves your own tent again, even if it comes by way of a friend's that looks the same" {
  set_time_limit(2m)
  link = link_to_bare_heart()
  tab = quiet_tab()
  tab.click("Heart")
  own = tab.stored(:local, "tent")
  tab.visit(link)
  for label in ["New tent", "Undo", "Undo"] { tab.click(label) }
  expect tab.stored(:local, "tent") == own and tab.address() == "/"
}

test "a snip doesn't save over a drawing that there was no room to put in the album" {
  set_time_limit(2m)
  tab = quiet_tab()
  tab.click("Heart")
  tab.set_storage_full(true)
  tab.click("Snail")
  wait(1s)
  tab.click("Snip tightest")
  tab.set_storage_full(false)
  tab.click("Snip tightest")
  tab.reload()
  expect tab.count(css(".pole")) == 5 and tab.is_enabled("Undo")
  tab.click("Undo")
  expect tab.count(css(".pole")) == 3
}

// Chromium keeps 5 Mi characters for a site, counting the keys. Stet takes just under 110 of them
// for a key of its own, which a test can't see.
const quota = 5 * 1024 * 1024 - 110

// Fills the site's storage until just `room` more characters fit. A shorter text can still replace
// a longer one, which `set_storage_full` doesn't allow.
fn leave_room(tab: BrowserTab, room: Int) {
  // Only Chromium has the limit, and measuring something moves the test there.
  _ = tab.bounding_box(css("main"))
  bulk = quota - 200_000
  if not tab.stored_keys(:local).has("bulk") { tab.store(:local, "bulk", "x".repeat(bulk - 4)) }
  others = tab.stored_keys(:local).filter(key => key != "bulk" and key != "rest")
  used = others.sum(key => key.size + (tab.stored(:local, key) else "").size)
  tab.store(:local, "rest", "x".repeat(quota - bulk - used - room - 4))
}

test "with no room to keep a drawing, it isn't saved over, and the page says so" {
  set_time_limit(2m)
  tab = quiet_tab()
  tab.click("Cat")
  drag(tab, [(120, 520), (120, 300)])
  leave_room(tab, 0)
  tab.press("n")
  expect tab.count(css(".pole")) == 0 and tab.has_text(role(:alert), "couldn't be saved")
  tab.reload()
  expect tab.count(css(".pole")) == 7 and tab.texts(css("dd"))[1] == "22.6 m"
}

test "each drawing that can't be saved says so, even once the notice has been dismissed" {
  tab = open_tab("/")
  tab.click("Heart")
  tab.set_storage_full(true)
  tab.click("Cat")
  tab.click("Dismiss")
  tab.click("Gust")
  expect not tab.has_text(css("body"), "couldn't be saved")
  tab.click("Snail")
  expect tab.has_text(css("body"), "couldn't be saved")
}

test "a drawing that was saved while the page slept is saved over like any other" {
  tab = open_tab("/")
  tab.click("Heart")
  tab.store(:local, "tent", json.encode(short_mast_code), is_heard: false)
  tab.click("Heart")
  expect drawings_kept(tab) == [code_of(Sample.heart.sketch()), short_mast_code]
}

// Every drawing that a reload could find. The saved one comes first.
fn drawings_kept(tab: BrowserTab) -> List<Text> {
  saved_tent = json.decode<Text>(tab.stored(:local, "tent") else `""`)
  saved_album = json.decode<Album>(tab.stored(:local, "album") else `{"codes":[]}`)
  ([saved_tent] + saved_album.codes).map(code => code.cut('-').0)
}

test "however little room there is, two tabs lose no saved drawing, and say when they can't save" {
  set_time_limit(10m)
  tabs = [quiet_tab(), quiet_tab()]
  for tab in tabs { tab.set_frame_rate(2) }
  for label in ["Cat", "Heart", "Snail"] { tabs[0].click(label) }
  var rng = random.new(each(0..4))
  for step in shuffled_steps(edit rng) + [:borrow(:onion), :recolor(:heather)] {
    tab = tabs[rng.below(2)]
    room = [0, 0, 100, 450, 600, 50_000][rng.below(6)]
    leave_room(tab, room)
    (kept, before) = (drawings_kept(tab), length_and_dye(tab))
    take_step(tab, step)
    now_kept = drawings_kept(tab)
    expect kept.filter(drawing => not now_kept.has(drawing)) == []
    expect Set.of(now_kept).size == now_kept.size

    if step is :borrow(_) | :recolor(_) | :clear and length_and_dye(tab) != before {
      fresh = open_tab("/")
      is_saved = length_and_dye(fresh) == length_and_dye(tab)
      fresh.close()
      expect is_saved or (room < 50_000 and tab.has_text(role(:alert), "couldn't be saved"))
    }
  }
}

test "a full album loses nothing to a drawing that there's no room for" {
  set_time_limit(2m)
  tab = open_blank_tab()
  codes = List.filled_by(100, i => "rose.a0g8a0fk.{in_base_32(400 + i, 2)}g8e0f0")
  tab.store(:local, "album", album_text(codes))
  tab.store(:local, "tent", json.encode(short_mast_code))
  tab.visit("/")
  leave_room(tab, each(0, 100))
  kept = drawings_kept(tab)
  tab.click("Whale")
  expect drawings_kept(tab) == kept and tab.has_text(role(:alert), "couldn't be saved")
}

test "a drawing that had no room is saved by later play, unless another tab has saved since" {
  set_time_limit(2m)
  (tab, other) = (quiet_tab(), quiet_tab())
  tab.click("Heart")

  // With the larger room, the Heart fits in the album, but the Snail doesn't fit in its place.
  leave_room(tab, each(0, 450))
  tab.click("Snail")
  expect tab.has_text(role(:alert), "couldn't be saved")
  leave_room(tab, 50_000)
  is_overtaken = each(false, true)
  if is_overtaken { other.click("Cat") }
  tab.click("Gust")
  if is_overtaken {
    expect drawings_kept(tab) == [Sample.cat, :heart].map(sample => code_of(sample.sketch()))
    tab.click("Lagoon")
  }

  expect not tab.has_text(css("body"), "couldn't be saved")
  expect length_and_dye(open_tab("/")) == length_and_dye(tab)
  expect drawings_kept(tab).size == if is_overtaken { 3 } else { 2 }
}
