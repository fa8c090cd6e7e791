import test_tabs { css, open_tab }
import ./helpers { board, choose, click_cell, drag_to, pick_up, piece, place_of, point_at_cell }

with test_tabs

const by_the_worktop = "row 1, column 4, facing south, hinge on the left"

test "a unit is dragged in, moved, and dragged back to the tray" {
  tab = open_tab("/")
  drag_to(tab, :cupboard, 4, 1)
  expect place_of(tab, :cupboard) == by_the_worktop
  drag_to(tab, :cupboard, 2, 3)
  expect place_of(tab, :cupboard) == "row 3, column 2, facing north, hinge on the left"
  drag_to(tab, :cupboard, 2, 5)
  expect place_of(tab, :cupboard) == "in the delivery"
}

test "a unit that's dropped on a unit, a wall or the doorway stays where it was" {
  tab = open_tab("/")
  drag_to(tab, :cupboard, 4, 1)
  for (x, y) in [(3, 1), (5, 3), (3, 4)] {
    drag_to(tab, :cupboard, x, y)
    expect place_of(tab, :cupboard) == by_the_worktop
  }
}

test "a fixed unit can't be dragged" {
  tab = open_tab("/")
  drag_to(tab, :fridge, 2, 2)
  expect place_of(tab, :fridge) == "row 1, column 1, facing south, hinge on the left"
}

test "a unit can be fitted by picking it and then a tile" {
  tab = open_tab("/")
  tab.click(piece(:cupboard))
  click_cell(tab, 4, 1)
  click_cell(tab, 2, 2)
  expect place_of(tab, :cupboard) == by_the_worktop
  expect tab.count(css(".selection")) == 0
}

test "a drag shows the arc where the unit would land" {
  tab = open_tab("/")
  pick_up(tab, :cupboard)
  expect tab.count(css(".on-floor .sweep[data-kind=cupboard]")) == 0
  point_at_cell(tab, 4, 1)
  expect tab.count(css(".on-floor .sweep[data-kind=cupboard]")) == 1
  point_at_cell(tab, 3, 1)
  expect tab.count(css(".on-floor .sweep[data-kind=cupboard]")) == 0
}

test "a touch that's interrupted moves nothing, and a second finger can't steal a drag" {
  tab = open_tab("/")
  tab.finger_down(css(board), 210.0, 346.0)
  tab.finger_move(css(board), 150.0, 150.0)
  tab.cancel_touch()
  expect place_of(tab, :cupboard) == "in the delivery"

  tab.finger_down(css(board), 210.0, 346.0)
  tab.finger_move(css(board), 270.0, 90.0)
  tab.finger_down(css(board), 90.0, 90.0, finger: 2)
  tab.finger_move(css(board), 90.0, 210.0, finger: 2)
  tab.finger_up(finger: 2)
  tab.finger_up()
  expect place_of(tab, :cupboard) == by_the_worktop
}

test "a wide unit lands on the two cells that are nearest" {
  tab = open_tab("/")
  choose(tab, 6)
  for x in [215.0, 265.0] {
    pick_up(tab, :larder)
    tab.point_at(css(board), x, 150.0)
    tab.pointer_up()
    expect place_of(tab, :larder).starts_with("row 2, column 3")
    tab.click("Send back")
  }
}
