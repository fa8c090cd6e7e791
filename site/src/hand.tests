import test_tabs { BoundingBox, BrowserTab, css, open_tab, wait }
import ./helpers {
  board, choose, click_cell, drag_to, open_phone, pick_up, piece, place_of, point_at_cell,
  report_in, save_of, start_draft, take_every_hint, tile_at,
}

with test_tabs

const by_the_worktop = "row 1, column 4, facing south, hinge on the left"

test "a unit is dragged in, moved, and dragged back to the tray" {
  tab = open_tab("/")
  drag_to(tab, :cupboard, 4, 1)
  expect place_of(tab, :cupboard) == by_the_worktop
  drag_to(tab, :cupboard, 2, 3)
  expect place_of(tab, :cupboard) == "row 3, column 2, facing north, hinge on the left"
  drag_to(tab, :cupboard, 2, 5)
  expect place_of(tab, :cupboard) == "in the delivery"
}

test "a unit that's dropped on a unit, a wall or the doorway stays where it was" {
  tab = open_tab("/")
  drag_to(tab, :cupboard, 4, 1)
  for (x, y) in [(3, 1), (5, 3), (3, 4)] {
    drag_to(tab, :cupboard, x, y)
    expect place_of(tab, :cupboard) == by_the_worktop
  }
}

test "a fixed unit can't be dragged" {
  tab = open_tab("/")
  drag_to(tab, :fridge, 2, 2)
  expect place_of(tab, :fridge) == "row 1, column 1, facing south, hinge on the left"
}

test "a unit can be fitted by picking it and then a tile" {
  tab = open_tab("/")
  tab.click(piece(:cupboard))
  click_cell(tab, 4, 1)
  click_cell(tab, 2, 2)
  expect place_of(tab, :cupboard) == by_the_worktop
  expect tab.count(css(".selection")) == 0
}

test "a drag shows the arc where the unit would land" {
  tab = open_tab("/")
  pick_up(tab, :cupboard)
  expect tab.count(css(".on-floor .sweep[data-kind=cupboard]")) == 0
  point_at_cell(tab, 4, 1)
  expect tab.count(css(".on-floor .sweep[data-kind=cupboard]")) == 1
  point_at_cell(tab, 3, 1)
  expect tab.count(css(".on-floor .sweep[data-kind=cupboard]")) == 0
}

test "a touch that's interrupted moves nothing, and a second finger can't steal a drag" {
  tab = open_tab("/")
  tab.finger_down(css(board), 210.0, 346.0)
  tab.finger_move(css(board), 150.0, 150.0)
  tab.cancel_touch()
  expect place_of(tab, :cupboard) == "in the delivery"

  tab.finger_down(css(board), 210.0, 346.0)
  tab.finger_move(css(board), 270.0, 90.0)
  tab.finger_down(css(board), 90.0, 90.0, finger: 2)
  tab.finger_move(css(board), 90.0, 210.0, finger: 2)
  tab.finger_up(finger: 2)
  tab.finger_up()
  expect place_of(tab, :cupboard) == by_the_worktop
}

test "a wide unit lands on the two cells that are nearest" {
  tab = open_tab("/")
  choose(tab, 6)
  for x in [215.0, 265.0] {
    pick_up(tab, :larder)
    tab.point_at(css(board), x, 150.0)
    tab.pointer_up()
    expect place_of(tab, :larder).starts_with("row 2, column 3")
    tab.click("Send back")
  }
}

fn middle(box: BoundingBox) -> Point {
  Point { x: box.x + box.width / 2.0, y: box.y + box.height / 2.0 }
}

// These two take a point on the screen, wherever the kitchen has got to.
fn touch(tab: BrowserTab, point: Point) {
  tab.finger_down(css("html"), point.x, point.y - tab.bounding_box(css("html")).y)
}

fn slide(tab: BrowserTab, point: Point) {
  tab.finger_move(css("html"), point.x, point.y - tab.bounding_box(css("html")).y)
}

fn feast_on_a_phone() -> BrowserTab {
  tab = open_phone(save_of(:feast, []))
  tab.set_reduced_motion(true)
  take_every_hint(tab)
  tab
}

fn cook_at_once(tab: BrowserTab) -> Text {
  tab.press("c")
  wait(100ms)
  report_in(tab)
}

test "on a phone, drawers that are slid to the right under a report stay in their row" {
  tab = feast_on_a_phone()
  is_spoilt = each(true, false)
  if is_spoilt { tab.press_in(piece(:larder), "f") }
  heading = if is_spoilt { "Stopped at step" } else { "Dinner is served, in 44 paces!" }
  expect cook_at_once(tab).starts_with(heading)
  cell = tile_at(tab, 2, 4)
  touch(tab, middle(cell))
  slide(tab, middle(cell) + Point { x: cell.width })
  tab.finger_up()
  expect place_of(tab, :drawers) == "row 4, column 3, facing east"
}

test "on a phone, a tap that wobbles under a report leaves the drawers where they are" {
  tab = feast_on_a_phone()
  start_draft(tab, "from The Feast")
  tab.press_in(piece(:oven), "f")
  tab.click("Recipe")
  expect cook_at_once(tab).starts_with("Stopped at step")
  start = middle(tile_at(tab, 2, 4))
  touch(tab, start)
  slide(tab, start + Point { x: 6.0 })
  tab.finger_up()
  expect place_of(tab, :drawers) == "row 4, column 2, facing east"
}
