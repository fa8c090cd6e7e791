import test_tabs { BrowserTab, becomes_true, css, open_blank_tab, open_tab, wait }
import ./helpers {
  choose, cook_quickly, drag_to, fit_first_kitchen, open_with_hints, piece, take_every_hint,
  ticks_in,
}
import ./rules/unit { Kind }

with test_tabs

// Where a shape is drawn, as its left, top, right and bottom in tenths of a cell. It's measured
// from the room's first tile, which is in row 1.
fn extent(tab: BrowserTab, selector: Str, first_column: F64 = 1.0) -> List<Int> {
  wait(300ms)
  first = tab.bounding_boxes(css(".tile"))[0]
  next = tab.bounding_boxes(css(".tile"))[1]
  side = next.x - first.x
  box = tab.bounding_box(css(".on-floor {selector}"))
  (left, top) = (box.x - first.x + side * first_column, box.y - first.y + side)
  [left, top, left + box.width, top + box.height].map(
    edge => (edge * 10.0 / side).round().to_int_clamped()
  )
}

test "an arc is drawn where its door swings, and the footprints where the cook stands" {
  tab = open_blank_tab()
  tab.set_reduced_motion(true)
  tab.visit("/")
  expect extent(tab, "[data-kind=fridge] .arc") == [3, 20, 20, 30]
  expect extent(tab, ".footprints") == [31, 21, 39, 29]
  drag_to(tab, :cupboard, 4, 2)
  tab.press("r")
  expect extent(tab, "[data-kind=cupboard] .arc") == [30, 13, 40, 30]
  tab.press("f")
  expect extent(tab, "[data-kind=cupboard] .arc") == [30, 20, 40, 37]
  tab.press("r")
  expect extent(tab, "[data-kind=cupboard] .arc") == [33, 10, 50, 20]
}

test "wide units and sliding doors are drawn to their size" {
  tab = open_blank_tab()
  tab.set_reduced_motion(true)
  tab.visit("/")
  choose(tab, 9)
  expect extent(tab, "[data-kind=sink] .footprints", first_column: 2.0) == [61, 21, 69, 29]
  take_every_hint(tab)
  expect extent(tab, "[data-kind=sink] .footprints", first_column: 2.0) == [51, 21, 59, 29]
  expect extent(tab, "[data-kind=larder] .arc", first_column: 2.0) == [16, 20, 50, 40]
  expect extent(tab, "[data-kind=dishwasher] .arc", first_column: 2.0) == [20, 20, 30, 30]
}

test "a drawer slides all the way out when its step opens it" {
  tab = open_with_hints(4)
  tab.click("Cook")
  expect becomes_true(
    3s,
    () => tab.attribute(css("#unit-drawers .leaf"), "transform") == "translate(0 56)",
  )
}

fn emphasis(tab: BrowserTab) -> List<Text> {
  ["worktop", "cupboard", "fridge"].map(
    kind => tab.attribute(css(".on-floor .sweep[data-kind={kind}]"), "data-emphasis") else ""
  )
}

test "pointing at a step, or pinning it, shows just the floor that it needs" {
  tab = open_tab("/")
  fit_first_kitchen(tab)
  expect emphasis(tab) == ["plain", "plain", "plain"]
  tab.click(css("li:nth-child(2) .step"))
  tab.hover(css("li:nth-child(1) .step"))
  expect emphasis(tab) == ["lit", "lit", "dimmed"]
  tab.hover(css("h1"))
  expect emphasis(tab) == ["lit", "dimmed", "lit"]
  tab.click(css("li:nth-child(2) .step"))
  tab.hover(css("h1"))
  expect emphasis(tab) == ["plain", "plain", "plain"]
}

test "pointing at a step shows its floor after a failed dinner too" {
  tab = open_tab("/")
  tab.press_in(piece(:cupboard), "enter")
  expect cook_quickly(tab).starts_with("Stopped at step 2")
  expect emphasis(tab) == ["lit", "dimmed", "lit"]
  tab.hover(css("li:nth-child(1) .step"))
  expect emphasis(tab) == ["lit", "lit", "dimmed"]
  tab.hover(css("h1"))
  expect emphasis(tab) == ["lit", "dimmed", "lit"]
}

test "pressing a step leaves the report, its outlines and the way to the next dinner" {
  tab = open_tab("/")
  fit_first_kitchen(tab)
  tab.press("f")
  expect cook_quickly(tab).starts_with("Stopped at step 2")
  tab.press_in(css("li:nth-child(1) .step"), "enter")
  expect emphasis(tab) == ["lit", "lit", "dimmed"]
  expect tab.is_visible("The fridge door hits the wall.") and tab.count(css(".blamed")) == 1

  tab.press_in(piece(:fridge), "f")
  _ = cook_quickly(tab)
  tab.press_in(css("li:nth-child(2) .step"), "enter")
  expect tab.is_visible("Next dinner")
}

type Look = point | click | press_enter

// What a dinner leaves on the page.
fn aftermath(tab: BrowserTab) -> (List<Text>, List<Text>, Int) {
  (
    tab.texts(css(".report, .verdict-buttons")),
    ticks_in(tab),
    tab.count(css(".blamed, #impact, .servings")),
  )
}

test "however dinner ended, each way of looking at a step shows its floor and changes nothing else" {
  floors: List<List<Text>> = [["lit", "lit", "dimmed"], ["lit", "dimmed", "lit"]]
  (wrongly_hung, blocked) = each((none, none), (some(Kind.cupboard), some(0)), (:fridge, 1))
  (look, step) = (each(Look.all), each(0..2))
  tab = open_tab("/")
  fit_first_kitchen(tab)
  if wrongly_hung is some(kind) { tab.press_in(piece(kind), "f") }

  // A step that was pinned earlier mustn't hide the one that's blocked.
  if blocked is some(index) and each(false, true) {
    tab.press_in(css("li:nth-child({2 - index}) .step"), "enter")
  }

  _ = cook_quickly(tab)
  expect emphasis(tab)
    == if blocked is some(index) { floors[index] } else { ["plain", "plain", "plain"] }

  before = aftermath(tab)
  row = css("li:nth-child({step + 1}) .step")
  match look {
    :point => tab.hover(row)
    :click => tab.click(row)
    :press_enter => tab.press_in(row, "enter")
  }

  expect emphasis(tab) == floors[step]
  expect aftermath(tab) == before
}
