import test_tabs { css, open_blank_tab, open_tab }
import ./helpers {
  choose, click_cell, cook_in, drag_to, kitchen_in, open_draft, place_of, start_draft,
}
import ./rules/helpers as layouts { beans_on_toast }

with test_tabs

test "a cell is made wall, and the doorway moved, by pointer, touch or keys" {
  tab = open_blank_tab()
  tab.add_touch_screen()
  tab.visit("/")
  start_draft(tab, "blank")
  match each(0..3) {
    0 => for (x, y) in [(2, 1), (1, 0)] { click_cell(tab, x, y) }
    1 => for label in ["Row 1, column 2, floor", "Row 0, column 1, outer wall"] { tab.tap(label) }
    else => {
      tab.focus(css(`.cells [tabindex="0"]`))
      for key in ["right", "enter", "up", "up", "left", "left", "space"] { tab.press(key) }
    }
  }

  expect tab.name_of(css("#cell-2-1")) == "Row 1, column 2, wall" and tab.count(css(".tile")) == 11
  expect cook_in(tab) == (0, 1)
  tab.click("Row 1, column 2, wall")
  expect tab.count(css(".tile")) == 12
}

test "the room is 3 to 7 cells each way, and can't shrink past its doorway" {
  tab = open_draft(beans_on_toast())
  kitchen = kitchen_in(tab)
  tab.click("Room")
  for label in ["Wider", "Deeper"] {
    while tab.is_enabled(label) { tab.click(label) }
  }

  expect tab.texts(css("output")) == ["7 wide", "7 deep"] and tab.count(css(".tile")) == 48
  expect tab.name_of(css("#cell-2-8")) == "Row 8, column 2, doorway" and kitchen_in(tab) == kitchen
  tab.click("Row 8, column 7, outer wall")
  tab.click("Narrower")
  expect tab.is_visible("The doorway would have no place. Move it first.")
  while tab.is_enabled("Shallower") { tab.click("Shallower") }
  expect tab.texts(css("output")) == ["7 wide", "3 deep"]
}

test "the room can't shrink past its back door, and the doorway can't go on that" {
  tab = open_tab("/")
  choose(tab, 10)
  start_draft(tab, "from The Feast")
  for label in ["Room", "Narrower", "Narrower"] { tab.click(label) }
  expect tab.texts(css("output")) == ["5 wide", "5 deep"]
  expect tab.is_visible("The back door would have no place. Move it first.")
  click_cell(tab, 5, 0)
  expect tab.is_visible("The doorway can't go in a corner, or on the back door.")
}

test "taking a unit from the delivery stops the drawing of walls" {
  tab = open_draft(beans_on_toast().with_delivered(:oven))
  tab.click("Room")
  drag_to(tab, :oven, 2, 1)
  click_cell(tab, 2, 1)
  expect place_of(tab, :oven).starts_with("row 1, column 2, facing west")
}
