import test_tabs { BoundingBox, BrowserTab, becomes_true, css, open_tab, wait }
import ./helpers {
  Screen, board, choose, click_cell, drag_to, open_kitchen, phone, pick_up, piece, place_of,
  point_at_cell, report_in, start_draft, take_every_hint, tile_at,
}

import ./puzzles

with test_tabs

const by_the_worktop = "row 1, column 4, facing south, hinge on the left"

test "a unit is dragged in, moved, and dragged back to the tray" {
  tab = open_tab("/")
  drag_to(tab, :cupboard, 4, 1)
  expect place_of(tab, :cupboard) == by_the_worktop
  drag_to(tab, :cupboard, 2, 3)
  expect place_of(tab, :cupboard) == "row 3, column 2, facing north, hinge on the left"
  drag_to(tab, :cupboard, 2, 5)
  expect place_of(tab, :cupboard) == "in the delivery"
}

test "a unit that's dropped on a unit, a wall or the doorway stays where it was" {
  tab = open_tab("/")
  drag_to(tab, :cupboard, 4, 1)
  for (x, y) in [(3, 1), (5, 3), (3, 4)] {
    drag_to(tab, :cupboard, x, y)
    expect place_of(tab, :cupboard) == by_the_worktop
  }
}

test "a fixed unit can't be dragged" {
  tab = open_tab("/")
  drag_to(tab, :fridge, 2, 2)
  expect place_of(tab, :fridge) == "row 1, column 1, facing south, hinge on the left"
}

test "a unit can be fitted by picking it and then a tile" {
  tab = open_tab("/")
  tab.click(piece(:cupboard))
  click_cell(tab, 4, 1)
  click_cell(tab, 2, 2)
  expect place_of(tab, :cupboard) == by_the_worktop
  expect tab.count(css(".selection")) == 0
}

test "a drag shows the arc where the unit would land" {
  tab = open_tab("/")
  pick_up(tab, :cupboard)
  expect tab.count(css(".on-floor .sweep[data-kind=cupboard]")) == 0
  point_at_cell(tab, 4, 1)
  expect tab.count(css(".on-floor .sweep[data-kind=cupboard]")) == 1
  point_at_cell(tab, 3, 1)
  expect tab.count(css(".on-floor .sweep[data-kind=cupboard]")) == 0
}

test "a touch that's interrupted moves nothing, and a second finger can't steal a drag" {
  tab = open_tab("/")
  tab.finger_down(css(board), 210.0, 346.0)
  tab.finger_move(css(board), 150.0, 150.0)
  tab.cancel_touch()
  expect place_of(tab, :cupboard) == "in the delivery"

  tab.finger_down(css(board), 210.0, 346.0)
  tab.finger_move(css(board), 270.0, 90.0)
  tab.finger_down(css(board), 90.0, 90.0, finger: 2)
  tab.finger_move(css(board), 90.0, 210.0, finger: 2)
  tab.finger_up(finger: 2)
  tab.finger_up()
  expect place_of(tab, :cupboard) == by_the_worktop
}

test "a wide unit lands on the two cells that are nearest" {
  tab = open_tab("/")
  choose(tab, 6)
  for x in [215.0, 265.0] {
    pick_up(tab, :larder)
    tab.point_at(css(board), x, 150.0)
    tab.pointer_up()
    expect place_of(tab, :larder).starts_with("row 2, column 3")
    tab.click("Send back")
  }
}

test "a click on a tile fits a wide unit just where a drag would, though there's room the other way" {
  tab = open_tab("/")
  choose(tab, 6)
  tab.click(piece(:larder))
  is_to_the_right = each(true, false)
  tab.point_at(css(board), if is_to_the_right { 220.0 } else { 200.0 }, 270.0)
  tab.pointer_down()
  tab.pointer_up()
  if is_to_the_right {
    expect place_of(tab, :larder) == "row 4, column 3, facing north, hinge on the left"
  } else {
    expect tab.is_visible("There's no room for the larder there.")
    expect place_of(tab, :larder) == "in the delivery" and tab.is_disabled("Undo")
  }
}

fn middle(box: BoundingBox) -> Point {
  Point { x: box.x + box.width / 2.0, y: box.y + box.height / 2.0 }
}

// These two take a point on the screen, wherever the kitchen has got to. A step scrolls its target
// into view, so each measures from one that's in view already.
fn touch(tab: BrowserTab, kind: Kind, point: Point) {
  box = tab.bounding_box(piece(kind))
  tab.finger_down(piece(kind), point.x - box.x, point.y - box.y)
}

fn slide(tab: BrowserTab, point: Point) {
  box = tab.bounding_box(css(".verdict-buttons"))
  tab.finger_move(css(".verdict-buttons"), point.x - box.x, point.y - box.y)
}

fn feast_on(screen: Screen) -> BrowserTab {
  tab = open_kitchen(:feast, [], screen: screen)
  tab.set_reduced_motion(true)
  take_every_hint(tab)
  tab
}

fn cook_at_once(tab: BrowserTab) -> Text {
  tab.press("c")
  wait(100ms)
  report_in(tab)
}

test "on a phone, drawers that are slid to the right under a report stay in their row" {
  tab = feast_on(phone)
  is_spoilt = each(true, false)
  if is_spoilt { tab.press_in(piece(:larder), "f") }
  heading = if is_spoilt { "Stopped at step" } else { "Dinner is served, in 44 paces!" }
  expect cook_at_once(tab).starts_with(heading)
  cell = tile_at(tab, 2, 4)
  touch(tab, :drawers, middle(cell))
  slide(tab, middle(cell) + Point { x: cell.width })
  tab.finger_up()
  expect place_of(tab, :drawers) == "row 4, column 3, facing east"
}

test "on a phone, a tap that wobbles under a report leaves the drawers where they are" {
  tab = feast_on(phone)
  start_draft(tab, "from The Feast")
  tab.press_in(piece(:oven), "f")
  tab.click("Recipe")
  expect cook_at_once(tab).starts_with("Stopped at step")
  start = middle(tile_at(tab, 2, 4))
  touch(tab, :drawers, start)
  slide(tab, start + Point { x: 6.0 })
  tab.finger_up()
  expect place_of(tab, :drawers) == "row 4, column 2, facing east"
}

// What may be on the page when a unit is pressed, and then comes or goes while it's held.
type Setting = plain | served | blocked | objection | refusal | dinner_about_to_end

fn set_up(tab: BrowserTab, setting: Setting) {
  if setting is :objection | :refusal { start_draft(tab, "from The Feast") }
  match setting {
    :plain => {}
    :served => expect cook_at_once(tab).starts_with("Dinner is served")
    :blocked => {
      tab.press_in(piece(:larder), "f")
      expect cook_at_once(tab).starts_with("Stopped")
    }
    :objection => {
      for label in ["freezer", "dishwasher", "Finish"] { tab.click(label) }
      expect report_in(tab).starts_with("Not ready to finish")
    }
    :refusal => {
      drag_to(tab, :back_door, 3, 3)
      expect tab.has_text(css(".refused"), "The back door goes in the outer wall")
    }
    :dinner_about_to_end => {
      tab.set_reduced_motion(false)
      tab.set_frame_rate(4)
      tab.press("c")
    }
  }
}

test "on any screen, whatever is showing, the kitchen keeps still while a unit is held" {
  set_time_limit(240s)
  (width, height) = each((360, 700), (375, 553), (740, 360), (850, 640))
  setting = each(Setting.all)
  tab = feast_on(Screen { ..phone, width, height })
  set_up(tab, setting)

  // A page that's scrolled to its foot is pulled down if it gets shorter.
  tab.scroll_by(css(".verdict-buttons"), 0.0, if height == 553 { 999.0 } else { -999.0 })
  seen = tab.bounding_boxes(css(".tile"))
  aim = middle(tile_at(tab, 4, 5))
  touch(tab, :drawers, middle(tile_at(tab, 2, 4)))
  if setting == :dinner_about_to_end {
    expect becomes_true(60s, () => tab.is_visible(css(".report")))
  }

  expect tab.bounding_boxes(css(".tile")) == seen
  slide(tab, aim)
  expect tab.bounding_boxes(css(".tile")) == seen
  tab.finger_up()
  expect place_of(tab, :drawers) == "row 5, column 4, facing east"
}

// The browser gives the focus to whatever is under a finger once it has lifted, by which time the
// report has gone and the kitchen has grown.
test "a tap that takes a report away leaves its own unit picked" {
  set_time_limit(120s)
  unit = each(puzzles.feast.answer.filter(it => not puzzles.feast.fixed.has(it.kind)))
  tab = feast_on(phone)
  start_draft(tab, "from The Feast")
  tab.press_in(piece(:oven), "f")
  tab.click("Recipe")
  expect cook_at_once(tab).starts_with("Stopped at step")
  start = middle(tile_at(tab, unit.corner.x, unit.corner.y))
  for wobble in each<List<F64>>([6.0], [0.0, 0.0]) {
    touch(tab, unit.kind, start)
    slide(tab, start + Point { x: wobble })
    tab.finger_up()
  }

  expect report_in(tab) == "" and tab.count(css("#unit-{unit.kind.name} .selection")) == 1
}
