import test_tabs { css, open_tab }

with test_tabs

test "every button in the toolbar shows, in two rows on a phone and one on a wider screen" {
  set_time_limit(2m)
  tab = open_tab("/")
  tab.set_frame_rate(10)
  labels = [
    "Draw", "Rub out", "Snip", "Tug", "Snip tightest", "Rig again", "Pitch afresh", "Gust", "Undo",
    "Redo", "New tent",
  ]
  expect tab.count(css(".toolbar button")) == labels.size
  for (width, rows) in [(390, 2), (420, 2), (740, 1), (810, 1), (900, 1), (970, 1), (1100, 1)] {
    tab.resize(width, 800)
    expect not tab.overflows_horizontally(css("html"))
    for label in labels {
      box = tab.bounding_box(label)
      expect tab.is_visible(label) and 0.0 <= box.x and box.x + box.width <= F64(width)
    }

    expect (width, (tab.bounding_box(css(".toolbar")).height / 36.0).round()) == (width, F64(rows))
  }
}
