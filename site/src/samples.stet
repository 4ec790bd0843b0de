// Ready-made doodles. They're strokes like any other, and get no special treatment.
import ./campsite { ground }
import ./dye { Dye }
import ./sketch { Sketch }
import ./vector { Vector }

pub table Sample | label: Str   | dye: Dye {
  onion          | "Onion dome" | :marigold
  cat            | "Cat"        | :marigold
  whale          | "Whale"      | :cornflower
  snail          | "Snail"      | :lime
  heart          | "Heart"      | :rose
  pod            | "Tree pod"   | :lagoon
}

pub fn Sample.sketch(self) -> Sketch {
  var sketch = Sketch()
  sketch.dye = @dye
  for stroke in @strokes() {
    sketch.add_stroke(stroke) catch _ { panic("a sample can't be drawn") }
  }

  sketch
}

fn Sample.strokes(self) -> List<List<Vector>> {
  match self {
    :onion => [
      curve([(380, 0), (260, 150), (360, 270), (470, 310), (500, 400)]),
      curve([(580, 0), (700, 150), (600, 270), (490, 310), (460, 400)]),
      curve([(170, 0), (190, 170), (390, 190), (480, 0)]),
      curve([(790, 0), (770, 170), (570, 190), (480, 0)]),
      curve([(300, 250), (480, 180), (660, 250)]),
    ]
    :cat => [
      curve([(290, 0), (240, 270), (660, 270), (610, 0)]),
      curve([(305, 170), (290, 300), (340, 385)]),
      curve([(425, 245), (390, 320), (300, 370)]),
      curve([(595, 170), (610, 300), (560, 385)]),
      curve([(475, 245), (510, 320), (600, 370)]),
      curve([(600, 40), (760, 20), (790, 150), (730, 220), (790, 270)]),
    ]
    :whale => [
      curve([(190, 0), (130, 250), (450, 270), (600, 90), (700, 130), (790, 320)]),
      curve([(660, 0), (770, 80), (745, 200), (660, 310)]),
      curve([(640, 310), (725, 270), (815, 320)]),
      curve([(160, 110), (380, 110), (470, 0)]),
      curve([(300, 230), (310, 350), (240, 360)]),
      curve([(325, 230), (320, 360), (390, 370)]),
    ]
    :snail => [
      curve([
        (290, 0), (210, 220), (400, 390), (620, 270), (600, 60), (400, 40), (350, 200), (480, 260),
        (510, 160),
      ]),
      curve([(540, 110), (660, 90), (690, 230), (800, 200), (770, 0)]),
      curve([(720, 190), (695, 300)]),
      curve([(750, 180), (795, 290)]),
      curve([(130, 0), (220, 70), (410, 110)]),
    ]
    :heart => [
      curve([(520, 0), (270, 170), (270, 360), (430, 380), (500, 250)]),
      curve([(440, 0), (690, 170), (690, 360), (530, 380), (460, 250)]),
      curve([(230, 150), (740, 290)]),
    ]
    :pod => [
      curve([(505, 410), (340, 240), (370, 110), (590, 110), (620, 240), (455, 410)]),
      curve([(320, 200), (640, 200)]),
      curve([(385, 315), (480, 280), (575, 315)]),
    ]
  }
}

// A smooth stroke from the first guide to the last, which leans toward the others. Each guide is a
// distance across and a height.
fn curve(guides: [(Int, Int)]) -> List<Vector> {
  var stroke = guides.map(((x, height)) => Vector(F64(x), ground - F64(height)))
  for _ in 0..4 { stroke = with_corners_cut(stroke) }
  stroke
}

fn with_corners_cut(stroke: [Vector]) -> List<Vector> {
  var cut: List<Vector> = [stroke[0]]
  for i in 1..stroke.size {
    cut.extend([stroke[i - 1].blend(stroke[i], 0.25), stroke[i - 1].blend(stroke[i], 0.75)])
  }

  cut.push(stroke[stroke.size - 1])
  cut
}
