// Reads the picture back, in its own centimeters.
import test_tabs { BrowserTab, css }
import ./vector { Vector }

// Every "x,y" in an attribute of the one element that matches.
pub fn points_in(tab: BrowserTab, selector: Str, attribute: Str) -> List<Vector> {
  text = tab.attribute(css(selector), attribute) else panic("the attribute is missing")
  text.split(' ').list().filter_map(word => {
    (x, y) = word.cut(',')
    some(Vector(try x.to_float(), try (try y).to_float()))
  })
}

// The joints of the first pole. The other points of its path only shape the curve.
pub fn shown_joints(tab: BrowserTab) -> List<Vector> {
  points_in(tab, ".frame > .pole:first-child", "d").chunks(3).map(chunk => chunk[0])
}
