// The layout on a phone, where the kitchen, a step, the report and the buttons share one screen.
import test_tabs { BoundingBox, BrowserTab, css }
import ./helpers {
  Screen, choose, cook_quickly, drag_to, expect_steps_beside_their_arcs, is_within, open_draft,
  open_kitchen, open_with, phone, phone_and_narrow_window, piece, place_of, skip_to_the_end,
  take_every_hint,
}
import ./menu { Dish }
import ./rules/design { Design }
import ./rules/floor_plan { Span }
import ./rules/grid { Cell }
import ./rules/helpers as layouts { at }
import ./rules/scene { Step }
import ./rules/unit { Kind }

with test_tabs

test "the largest kitchen fits a phone, with its Cook button on the screen" {
  tab = open_with(none, screen: each(phone_and_narrow_window))
  choose(tab, 10)
  expect not tab.overflows_horizontally(css("html"))
  button = tab.bounding_box("Cook")
  expect button.y + button.height <= 700.0
    and not button.overlaps(tab.bounding_box(css(".toolbar")))
}

test "on a phone, any step of The Feast is read with its arcs in view, even under a report" {
  feast = Dish.feast.puzzle()
  tab = open_kitchen(:feast, feast.answer, screen: each(phone_and_narrow_window))
  expect_steps_beside_their_arcs(tab, feast.steps)
  tab.press_in(piece(:oven), "f")
  expect cook_quickly(tab).starts_with("Stopped")
  expect_steps_beside_their_arcs(tab, feast.steps)
}

fn largest_draft() -> Design {
  units = [
    at(:larder, 3, 1),
    at(:back_door, 6, 0),
    at(:fridge, 1, 3, facing: :east),
    at(:oven, 1, 5, facing: :east),
    at(:cupboard, 7, 3, facing: :west),
    at(:freezer, 7, 5, facing: :west),
    at(:drawers, 4, 7, facing: :north),
    at(:dishwasher, 6, 7, facing: :north),
    at(:hob, 4, 4),
    at(:worktop, 1, 1),
    at(:sink, 7, 6, facing: :west),
    at(:cat, 7, 1),
  ]
  var draft = Design { ..Design.blank(), title: "W".repeat(40) }.resized(7, 7)
  for unit in units { draft = draft.with_delivered(unit.kind).with_fitted(unit) }
  step = Step {
    words: "W".repeat(60),
    station: :hob,
    open: [:fridge, :oven, :cupboard, :freezer, :drawers],
  }

  draft.with_steps(List.filled(6, step))
}

test "on a phone, any step of the largest draft is read beside the offer, and under its report" {
  set_time_limit(120s)
  largest = largest_draft()
  last = Step { ..largest.steps[5], open: largest.doors() }
  draft = largest.with_steps(largest.steps[..5] + [last]).with_fitted(at(:dishwasher, 6, 7))
  tab = open_draft(draft, screen: each(phone_and_narrow_window))
  tab.click("Recipe")
  expect cook_quickly(tab).starts_with("Stopped at step 6")
  expect_steps_beside_their_arcs(tab, draft.steps)
  for _ in 0..2 { tab.press_in(piece(:dishwasher), "r") }
  expect_steps_beside_their_arcs(tab, draft.steps)
  tab.click("Carry on from step 6")

  // The larder's arc reaches the fridge, and no earlier step opens it.
  expect skip_to_the_end(tab)
    == "Stopped at step 6: {last.words} / The fridge door hits the larder door. The larder door hits the fridge."
}

test "the largest dinner's whole delivery can be picked up, and a phone shows each of its steps" {
  set_time_limit(120s)
  screen = each([Screen { width: 1280, height: 800, has_touch: false }] + phone_and_narrow_window)
  tab = open_draft(largest_draft(), screen: screen)
  tab.set_reduced_motion(true)
  tab.click("Finish")
  for kind in largest_draft().puzzle().delivered() {
    expect tab.bounding_box(piece(kind)).width >= 28.0
    drag_to(tab, kind, 4, 4)
    expect place_of(tab, kind).starts_with("row 4")
    tab.click("Send back")
  }

  take_every_hint(tab)
  if screen.width == phone.width { expect_steps_beside_their_arcs(tab, largest_draft().steps) }
}

// Its second step opens all eight doors, and most of them hit something.
fn crowded_draft() -> Design {
  units = [
    at(:fridge, 1, 1),
    at(:oven, 2, 1),
    at(:cupboard, 3, 1, hinge: :right),
    at(:freezer, 4, 1),
    at(:larder, 4, 3, facing: :west),
    at(:back_door, 0, 3, facing: :east),
    at(:drawers, 1, 4, facing: :east),
    at(:dishwasher, 2, 5, facing: :north),
    at(:hob, 3, 5, facing: :north),
  ]
  var draft = Design.blank().resized(5, 5).with_doorway(Cell { x: 4, y: 6 })
  for unit in units { draft = draft.with_delivered(unit.kind).with_fitted(unit) }
  draft.with_steps([
    Step { words: "Find the tin", station: :hob, open: [:cupboard] },
    Step { words: "Serve everything, now", station: :hob, open: draft.doors() },
  ])
}

fn expect_cells_of_20_pixels(tab: BrowserTab) {
  expect tab.bounding_boxes(css(".tile")).all(cell => min(cell.width, cell.height) >= 20.0)
}

const line_height = 17.0

// Scrolling it shows its last line and then its first, with its heading in view all the while.
fn expect_a_readable_report(tab: BrowserTab, screen_height: Int) {
  for distance in [999.0, -999.0] {
    tab.scroll_by(css(".report p"), 0.0, distance)
    [report, heading, words] = ["", "strong", "p span"].map(
      part => tab.bounding_box(css(".report {part}"))
    ) else panic("there are three parts")
    line = BoundingBox {
      ..words,
      y: if distance > 0.0 { words.y + words.height - line_height } else { words.y },
      height: line_height,
    }

    expect is_within(heading, report) and heading.height >= line_height
    expect is_within(line, report) and line.y > heading.y + heading.height - 1.0
    if screen_height >= 553 {
      expect report.y >= 0.0 and report.y + report.height <= F64(screen_height)
    }
  }
}

test "on a phone, a long report leaves cells of 20 pixels, and all eight doors of its step" {
  set_time_limit(120s)
  (width, height) = each((360, 700), (375, 553))
  span = each(5, 7)
  draft = crowded_draft().resized(span, span)
  tab = open_draft(draft, screen: Screen { ..phone, width, height })
  tab.click("Recipe")
  expect cook_quickly(tab).starts_with("Stopped at step 2: Serve everything, now")
  expect_cells_of_20_pixels(tab)
  if height == 700 { expect_steps_beside_their_arcs(tab, draft.steps) }
  expect_a_readable_report(tab, height)
}

type Report = served | blocked | objection

// It has all twelve units, most of them waiting, and words as wide as they come.
fn draft_for(report: Report, width: Span, depth: Span) -> Design {
  var draft = Design.blank().resized(width, depth)
  for kind in Kind.all { draft = draft.with_delivered(kind) }
  draft = draft.with_fitted(at(:worktop, 1, 1)).with_fitted(at(:drawers, 3, 1))
  step = Step { words: "W".repeat(60), station: :worktop, open: [:drawers] }
  draft.with_steps([
    step,
    if report == :served { step } else { Step { ..step, open: draft.doors() } },
  ])
}

test "in any room, on any screen and under any report, a cell is at least 20 pixels" {
  set_time_limit(240s)
  (width, depth) = each((3, 3), (3, 7), (7, 3), (7, 7))
  report = each(Report.all)
  draft = draft_for(report, width, depth)
  tab = open_draft(draft, screen: phone)
  tab.click("Recipe")
  if report == :objection { tab.click("Finish") } else { _ = cook_quickly(tab) }
  expect tab.count(css(".report.served")) == if report == :served { 1 } else { 0 }
  expect_steps_beside_their_arcs(tab, draft.steps)
  for (across, down) in [(360, 700), (360, 640), (375, 553), (740, 360), (844, 390), (900, 700)] {
    tab.resize(across, down)
    expect_cells_of_20_pixels(tab)
    expect_a_readable_report(tab, down)
  }
}
