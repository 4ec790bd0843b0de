// Draws on the picture and reads it back, in its own centimeters.
import json
import test_tabs { BrowserTab, becomes_true, css, open_tab }
import ./address { Copier }
import ./album { Album }
import ./helpers { short_mast_code }
import ./vector { Vector }

pub const clearing = css("#campsite")

pub const link_to_mast = "/#{short_mast_code}"

pub data LockedCopier {}

pub LockedCopier is Copier {
  fn write(self, _text: Str) -> Copier.write { :refused }
}

// It's muted, since a twang can only be played in Chromium, which is much slower to test in.
pub fn quiet_tab(address: Str = "/", browser: Str = "tab") -> BrowserTab {
  tab = open_tab(address, browser: browser)
  tab.set_frame_rate(20)
  tab.click("Sound")
  tab
}

pub fn come_to_rest(tab: BrowserTab) {
  expect becomes_true(60s, () => {
    not ["springing out", "arguing…"].any(words => tab.has_text(css(".news"), words))
  })
}

// Clicks each control in turn, and lets the tent come to rest after each.
pub fn play(tab: BrowserTab, labels: [Str]) {
  for label in labels {
    tab.click(label)
    come_to_rest(tab)
  }
}

pub fn empty_tab() -> BrowserTab {
  tab = open_tab("/")
  tab.set_frame_rate(20)
  tab.click("New tent")
  tab
}

// Presses at the first place and moves through the rest, without letting go.
pub fn hold(tab: BrowserTab, track: [(Int, Int)]) {
  for i, (x, y) in track {
    tab.point_at(clearing, F64(x), F64(y))
    if i == 0 { tab.pointer_down() }
  }
}

pub fn drag(tab: BrowserTab, track: [(Int, Int)]) {
  hold(tab, track)
  tab.pointer_up()
}

pub fn rub_out_at(tab: BrowserTab, x: Int, y: Int) {
  tab.press("e")
  drag(tab, [(x, y)])
}

// Every "x,y" in an attribute of the one element that matches.
pub fn points_in(tab: BrowserTab, selector: Str, attribute: Str) -> List<Vector> {
  text = tab.attribute(css(selector), attribute) else panic("the attribute is missing")
  text.split(' ').list().filter_map(word => {
    (x, y) = word.cut(',')
    some(Vector(try x.to_float(), try (try y).to_float()))
  })
}

// Where a pole's joints are shown. The other points of its path only shape the curve.
pub fn joints_of_pole(tab: BrowserTab, pole: Int) -> List<Vector> {
  points_in(tab, ".frame > .pole:nth-child({2 * pole + 1})", "d").chunks(3).map(chunk => chunk[0])
}

pub fn dye_in(tab: BrowserTab) -> Text? {
  tab.attribute(css(".swatches [aria-pressed=true]"), "aria-label")
}

// The length of its poles and its color are enough to tell the tests' drawings apart.
pub fn length_and_dye(tab: BrowserTab) -> (Text, Text?) { (tab.texts(css("dd"))[1], dye_in(tab)) }

// The ids of the cords that are on, in the order of the bag and of the picture.
pub fn cords_in(tab: BrowserTab) -> List<Int> {
  List.filled_by(tab.count(css(".tied")), i => {
    label = tab.attribute(css(".tied:nth-child({i + 1})"), "aria-label") else ""
    label.strip_prefix("Snip cord ")?.to_int() else panic("a cord has no number")
  })
}

// Whether the cords in the picture, the coils in the bag and the words under it all agree.
pub fn cords_add_up(tab: BrowserTab) -> Bool {
  (tied, coiled) = (tab.count(css(".cord")), tab.count(css(".coil")))
  tied + coiled == 24 and tab.texts(css(".tally")) == ["{tied} in use + {coiled} in the bag"]
}

// The cords are the groups that follow the frame.
pub fn line_of_cord(position: Int) -> Text { ".frame{" + .cord".repeat(position + 1)} .cord-line" }

// A tent as it's shown. The points are every pole's joints, and then both ends of each cord.
pub data Sight { news: List<Text>, cords: List<Int>, panels: Int, points: List<Vector> }

pub fn sight_of(tab: BrowserTab) -> Sight {
  var points = List<Vector>()
  for pole in 0..tab.count(css(".pole")) { points.extend(joints_of_pole(tab, pole)) }
  for i in 0..tab.count(css(".cord")) {
    line = points_in(tab, line_of_cord(i), "points")
    points.extend([line[0], line[line.size - 1]])
  }

  Sight {
    news: tab.texts(css(".news")),
    cords: cords_in(tab),
    panels: tab.count(css(".cloth")),
    points,
  }
}

pub fn expect_to_show(tab: BrowserTab, kept: Sight) {
  shown = sight_of(tab)
  expect (shown.news, shown.cords, shown.panels) == (kept.news, kept.cords, kept.panels)
  expect shown.points.size == kept.points.size and cords_add_up(tab)
  for i, point in kept.points { expect shown.points[i].distance_to(point) < 2.0 }
}

pub fn link_from(tab: BrowserTab) -> Text {
  tab.click("Copy link")
  "/#{(tab.copied() else "").cut('#').1 else ""}"
}

pub fn stored_in(tab: BrowserTab) -> List<Text?> {
  ["tent", "album"].map(key => tab.stored(:local, key))
}

// An album, as the browser stores it.
pub fn album_text(codes: List<Text>) -> Text { "\{\"codes\":{json.encode(codes)}}" }

// Every drawing that a reload could find. The saved one comes first.
pub fn drawings_kept(tab: BrowserTab) -> List<Text> {
  saved_tent = json.decode<Text>(tab.stored(:local, "tent") else `""`)
  saved_album = json.decode<Album>(tab.stored(:local, "album") else `{"codes":[]}`)
  ([saved_tent] + saved_album.codes).map(code => code.cut('-').0)
}
