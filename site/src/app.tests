import test_tabs { BrowserTab, css, open_blank_tab, open_tab, wait }
import ./page_helpers {
  come_to_rest, cords_add_up, cords_in, drag, expect_to_show, joints_of_pole, line_of_cord,
  points_in, quiet_tab, sight_of,
}
import ./stroke { link_lengths }
import ./vector { Vector }

with test_tabs

test "the example in README.md runs as it's shown" {
  set_time_limit(2m)
  tab = open_tab("/")
  tab.set_frame_rate(20)
  come_to_rest(tab)
  whale = sight_of(tab)
  expect whale.panels > 0 and tab.texts(css(".tally")) == ["10 in use + 14 in the bag"]
  tab.click("Snip tightest")
  expect tab.texts(css(".burst text")) == ["TWANNNG!"]
  come_to_rest(tab)
  expect tab.texts(css(".tally")) == ["9 in use + 15 in the bag"]
  tab.click("Undo")
  expect_to_show(tab, whale)
  tab.click("New tent")
  drag(tab, [(300, 520), (480, 240), (660, 520)])
  come_to_rest(tab)
  expect [".peg", ".cord", ".cloth"].map(part => tab.count(css(part))) == [2, 2, 1]
}

test "a pole on the screen bends, and keeps its length" {
  tab = open_tab("/")
  tab.click("Heart")
  drawn = joints_of_pole(tab, 0)
  wait(300ms)
  sprung = joints_of_pole(tab, 0)
  expect any i in 0..drawn.size { drawn[i].distance_to(sprung[i]) > 15.0 }
  expect link_lengths(sprung).sum().is_near(link_lengths(drawn).sum(), 0.5)
}

test "the heart shows its poles, pegs and clips, and gains cords one at a time" {
  tab = open_tab("/")
  tab.click("Heart")
  expect [".pole", ".peg", ".clip", ".cord"].map(part => tab.count(css(part))) == [3, 2, 4, 0]
  wait(600ms)
  expect tab.count(css(".cord")) == 1
  wait(400ms)
  expect tab.count(css(".cord")) == 2
}

test "fabric goes on once the cords are tied" {
  tab = open_tab("/")
  tab.click("Heart")
  wait(1s)
  expect tab.count(css(".cloth")) == 0
  wait(10s)

  // There's a panel on each side of the arrow, and a small one under the point.
  expect tab.count(css(".cloth")) == 3
  floor =
    points_in(tab, ".panel + .panel + .panel .cloth", "points").filter(point => point.y > 519.0)
  expect floor.map(point => point.x.round()) == [520.0, 440.0]
}

test "the cords on the tent and in the bag add up in every frame" {
  tab = open_tab("/")
  always(() => cords_add_up(tab), () => wait(2s))
  expect tab.count(css(".cord")) == 5
}

test "a swatch colors the largest panel, and leaves the cords on" {
  tab = open_tab("/")
  wait(8s)
  cords = tab.count(css(".cord"))
  tab.click("Lime")
  expect tab.attribute(css("#panel-0 + .cloth"), "fill") == "#a9cc45"
  expect tab.attribute(css("#panel-1 + .cloth"), "fill") == "#f7a82b"
  expect tab.count(css(".cord")) == cords
}

test "night falls, and lifts again" {
  tab = open_tab("/")
  tab.click("Night")
  expect tab.count(css("main.dark")) == 1
  tab.press("l")
  expect tab.count(css("main.dark")) == 0
}

test "a browser that prefers dark pages starts each visit at night" {
  tab = open_blank_tab()
  tab.set_dark_mode(true)
  tab.visit("/")
  expect tab.count(css("main.dark")) == 1
  tab.click("Night")
  expect tab.count(css("main.light")) == 1
  tab.reload()
  expect tab.count(css("main.dark")) == 1
}

test "the page fits a phone, either way up" {
  set_time_limit(2m)
  tab = open_tab("/")
  for (width, height) in [(360, 740), (740, 360)] {
    tab.resize(width, height)
    expect not tab.overflows_horizontally(css("html"))
    expect tab.bounding_box(css("#campsite")).height < F64(height)
  }
}

test "the page survives random clicks and reloads" {
  set_time_limit(5m)
  tab = open_tab("/")
  tab.set_frame_rate(10)
  tab.run_random_steps(40)
  expect cords_add_up(tab)
}

fn thickness_of_cord(tab: BrowserTab, position: Int) -> F64? {
  tab.attribute(css(line_of_cord(position)), "stroke-width")?.to_float()
}

test "the picture and the bag show how hard each cord pulls, and mark the one that's cut next" {
  set_time_limit(2m)
  tab = quiet_tab()
  tab.click("Heart")
  wait(10s)
  expect [1, 2, 3, 4].map(id => tab.attribute("Snip cord {id}", "title") else "") == [
    "Slack",
    "Stretched by 0.12 cm",
    "Stretched by 0.98 cm (the tightest)",
    "Stretched by 0.14 cm",
  ]
  expect [0, 1, 2, 3].filter_map(i => thickness_of_cord(tab, i)) == [1.3, 1.63, 3.27, 1.7]
  expect tab.count(css(".slack")) == 1
  for i, height in ["0", "0.06", "0.33", "0.07"] {
    expect tab.attribute(css(".tied:nth-child({i + 1}) .gauge"), "style") == "scale: 1 {height};"
  }

  // The marks keep up while the poles swing.
  while tab.count(css(".cord")) > 0 {
    cords = cords_in(tab)
    marked = cords.find_where(id => tab.count(css(".tightest[aria-label='Snip cord {id}']")) == 1)
      else panic("no cord is marked")
    line = points_in(tab, line_of_cord(marked), "points")
    middle = if line.size == 2 { line[0].blend(line[1], 0.5) } else { line[6] }
    expect tab.count(css(".tightest")) == 1 and bolt_in(tab).distance_to(middle) < 0.2
    tab.click("Snip tightest")
    expect cords_in(tab) == cords.filter(id => id != cords[marked])
    wait(200ms)
  }

  expect tab.count(css(".bolt")) == 0
}

fn bolt_in(tab: BrowserTab) -> Vector {
  placement = tab.attribute(css(".bolt"), "transform") else ""
  numbers = placement.replace("translate(", "").replace(")", "").split(',').list()
  [x, y] = numbers.filter_map(number => number.to_float()) else panic("there's no bolt")
  Vector(x, y)
}
