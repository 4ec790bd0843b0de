// Draws on the picture and reads it back, in its own centimeters.
import test_tabs { BrowserTab, css, open_tab }
import ./keeping { Copier }
import ./vector { Vector }

pub const clearing = css("#campsite")

pub data LockedCopier {}

pub LockedCopier is Copier {
  fn write(self, _text: Str) -> Copier.write { :refused }
}

pub fn empty_tab() -> BrowserTab {
  tab = open_tab("/")
  tab.set_frame_rate(20)
  tab.click("New tent")
  tab
}

// Presses at the first place and moves through the rest, without letting go.
pub fn hold(tab: BrowserTab, track: [(Int, Int)]) {
  for i, (x, y) in track {
    tab.point_at(clearing, F64(x), F64(y))
    if i == 0 { tab.pointer_down() }
  }
}

pub fn drag(tab: BrowserTab, track: [(Int, Int)]) {
  hold(tab, track)
  tab.pointer_up()
}

// Every "x,y" in an attribute of the one element that matches.
pub fn points_in(tab: BrowserTab, selector: Str, attribute: Str) -> List<Vector> {
  text = tab.attribute(css(selector), attribute) else panic("the attribute is missing")
  text.split(' ').list().filter_map(word => {
    (x, y) = word.cut(',')
    some(Vector(try x.to_float(), try (try y).to_float()))
  })
}

// The joints of the first pole. The other points of its path only shape the curve.
pub fn shown_joints(tab: BrowserTab) -> List<Vector> {
  points_in(tab, ".frame > .pole:first-child", "d").chunks(3).map(chunk => chunk[0])
}

// The ids of the cords that are on, in the order of the bag and of the picture.
pub fn cords_in(tab: BrowserTab) -> List<Int> {
  List.filled_by(tab.count(css(".tied")), i => {
    label = tab.attribute(css(".tied:nth-child({i + 1})"), "aria-label") else ""
    label.strip_prefix("Snip cord ")?.to_int() else panic("a cord has no number")
  })
}

// Whether the cords in the picture, the coils in the bag and the words under it all agree.
pub fn cords_add_up(tab: BrowserTab) -> Bool {
  (tied, coiled) = (tab.count(css(".cord")), tab.count(css(".coil")))
  tied + coiled == 24 and tab.texts(css(".tally")) == ["{tied} in use + {coiled} in the bag"]
}
