import test_tabs { css, wait }
import ./page_helpers { drag, empty_tab }

with test_tabs

test "an empty campsite says what to do, and has a full bag" {
  set_time_limit(2m)
  tab = empty_tab()
  expect tab.has_text(css(".news"), "Draw a line")
  expect tab.texts(css("dd")) == ["0.0 m", "0.0 m", "0 cm"]
  expect tab.texts(css(".tally")) == ["0 in use + 24 in the bag"]
}

test "the figures give the tallest mast, and the length of both" {
  set_time_limit(2m)
  tab = empty_tab()
  drag(tab, [(300, 520), (300, 320)])
  drag(tab, [(500, 520), (500, 400)])
  expect tab.has_text(css(".news"), "springing out")
  wait(1s)
  expect tab.texts(css("dd")) == ["2.0 m", "3.2 m", "0 cm"]
  expect tab.has_text(css(".news"), "Close off a space")
}

test "a zigzag empties the bag, and the page says so" {
  set_time_limit(2m)
  tab = empty_tab()
  drag(tab, List.filled_by(14, i => (100 + i * 55, 400 - i % 2 * 200)))
  wait(18s)
  expect tab.texts(css(".tally")) == ["24 in use + 0 in the bag"]
  expect tab.has_text(css(".news"), "The bag is empty")
}
