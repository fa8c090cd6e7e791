// What the page tests have in common.
import json
import test_tabs { BoundingBox, BrowserTab, css, open_blank_tab, wait }
import ./menu { Dish }
import ./rules/design { Design }
import ./rules/scene { Step }
import ./rules/unit { Kind, Unit }
import ./save { Saved }

pub const board = "#board"

pub data Screen { width: Int, height: Int, has_touch: Bool }

pub const phone = Screen { width: 360, height: 700, has_touch: true }

// A narrow window has a phone's layout, but Stet's look sizes controls differently for a mouse.
pub const phone_and_narrow_window: List<Screen> = [phone, Screen { ..phone, has_touch: false }]

// Opens the page with this in the browser's storage.
pub fn open_with(saved: Str?, screen: Screen? = none) -> BrowserTab {
  tab = open_blank_tab()
  if screen is some(chosen) {
    if chosen.has_touch { tab.add_touch_screen() }
    tab.resize(chosen.width, chosen.height)
  }

  tab.store(:local, "every-door", saved)
  tab.visit("/")
  tab
}

pub fn save_of(dish: Dish, units: List<Unit>) -> Text {
  name = json.encode(dish)
  "\{\"latest\":{name},\"layouts\":[[{name},{json.encode(units)}]]}"
}

// JSON that's wrong wherever it's put in a save.
pub fn kinds_of_junk() -> List<Text> {
  too_deep = "[".repeat(200) + "]".repeat(200)
  [`"gruel"`, "null", "1e999", `["souffle"]`, `{"x":1,"x":2}`, too_deep]
}

pub fn open_kitchen(dish: Dish, units: List<Unit>, screen: Screen? = none) -> BrowserTab {
  open_with(save_of(dish, units), screen: screen)
}

pub fn piece(kind: Kind) -> Text { css("#unit-{kind.name}") }

// What a screen reader is told about where a unit is.
pub fn place_of(tab: BrowserTab, kind: Kind) -> Text {
  tab.name_of(piece(kind)).cut_text(", ").1 else panic("the label has no place")
}

// The row and the column that the cook is standing on. It's none unless they're in a cell's middle.
pub fn cook_in(tab: BrowserTab) -> (Int, Int)? {
  (x, y) = drawn_at(tab, "#cook")
  (row, column) = ((y / 60.0).floor().to_int_clamped(), (x / 60.0).floor().to_int_clamped())
  if (x, y) == middle_of_cell(column, row) { (row, column) } else { none }
}

// Where something is in the picture, in centimetres across and down.
pub fn drawn_at(tab: BrowserTab, selector: Str) -> (F64, F64) {
  transform = tab.attribute(css(selector), "transform") else ""
  numbers = transform.strip_prefix("translate(")?.strip_suffix(")") else ""
  [some(x), some(y)] = numbers.split(' ').list().map(number => number.to_float())
    else panic("{selector} has no place in the picture")
  (x, y)
}

fn middle_of_cell(x: Int, y: Int) -> (F64, F64) { (F64(x) * 60.0 + 30.0, F64(y) * 60.0 + 30.0) }

pub fn point_at_cell(tab: BrowserTab, x: Int, y: Int) {
  (across, down) = middle_of_cell(x, y)
  tab.point_at(css(board), across, down)
}

// Where a cell of the floor is on the screen.
pub fn tile_at(tab: BrowserTab, x: Int, y: Int) -> BoundingBox {
  tab.bounding_box(css(".tile[x='{x * 60}'][y='{y * 60}']"))
}

pub fn click_cell(tab: BrowserTab, x: Int, y: Int) {
  point_at_cell(tab, x, y)
  tab.pointer_down()
  tab.pointer_up()
}

pub fn pick_up(tab: BrowserTab, kind: Kind) {
  tab.hover(piece(kind))
  tab.pointer_down()
}

pub fn drag_to(tab: BrowserTab, kind: Kind, x: Int, y: Int) {
  pick_up(tab, kind)
  point_at_cell(tab, x, y)
  tab.pointer_up()
}

// Cooks dinner without watching it, and returns the report.
pub fn cook_quickly(tab: BrowserTab) -> Text {
  tab.press("c")
  skip_to_the_end(tab)
}

pub fn skip_to_the_end(tab: BrowserTab) -> Text {
  tab.click("Skip to the end")
  wait(100ms)
  report_in(tab)
}

pub fn report_in(tab: BrowserTab) -> Text { tab.texts(css(".report > :is(strong, p)")).join(" / ") }

// How far each of the recipe's steps has got.
pub fn ticks_in(tab: BrowserTab) -> List<Text> {
  List.filled_by(
    tab.count(css(".step")),
    index => tab.attribute(css("#step-{index}"), "data-progress") else "",
  )
}

// Serves the first dinner in the chef's 12 paces.
pub fn fit_first_kitchen(tab: BrowserTab) {
  tab.press_in(piece(:cupboard), "enter")
  for key in ["right", "f"] { tab.press(key) }
  tab.press_in(piece(:fridge), "f")
}

pub fn choose(tab: BrowserTab, number: Int) {
  tab.click("Menu")
  tab.click(css(".menu ol:not(.own) li:nth-child({number}) button"))
}

pub fn take_every_hint(tab: BrowserTab) {
  while tab.is_enabled("Hint") { tab.click("Hint") }
}

pub fn open_with_hints(number: Int, screen: Screen? = none) -> BrowserTab {
  tab = open_with(none, screen: screen)
  choose(tab, number)
  take_every_hint(tab)
  tab
}

pub fn is_within(inner: BoundingBox, outer: BoundingBox) -> Bool {
  inner.x > outer.x - 1.0
    and inner.y > outer.y - 1.0
    and inner.x + inner.width < outer.x + outer.width + 1.0
    and inner.y + inner.height < outer.y + outer.height + 1.0
}

// On a 360 by 700 phone, a step's number shows all of it, and lights just its part of the floor.
pub fn expect_steps_beside_their_arcs(tab: BrowserTab, steps: [Step]) {
  for index, step in steps {
    tab.click("Step {index + 1}")
    verdict = tab.bounding_box(css(".verdict"))
    clear = BoundingBox { x: 0.0, y: 0.0, width: 360.0, height: verdict.y }
    row = tab.bounding_box(css("#step-{index}"))
    expect verdict.y + verdict.height <= 700.5 and tab.bounding_box(css(".page")).y == 0.0
    expect is_within(row, clear) and is_within(row, tab.bounding_box(css(".scrolled")))
    expect is_within(tab.bounding_box(css(board)), clear)
    for kind in Kind.all {
      lit = tab.count(css(".on-floor [data-kind={kind.name}][data-emphasis=lit]"))
      is_used = kind == step.station or step.open.has(kind)
      expect (lit == 1) == (is_used and place_of(tab, kind) != "in the delivery")
    }
  }
}

// `from` is "blank", or "from" and the open dinner's title.
pub fn start_draft(tab: BrowserTab, from: Str) {
  for label in ["Menu", "Design a dinner", "Start {from}"[..]] { tab.click(label) }
}

pub fn open_draft(draft: Design, screen: Screen? = none) -> BrowserTab {
  open_with(json.encode(Saved { latest_design: :draft, draft }), screen: screen)
}

pub fn saved_in(tab: BrowserTab) -> Saved {
  json.decode<Saved>(tab.stored(:local, "every-door") else "\{}")
}

pub fn dinner_in(tab: BrowserTab) -> Text { tab.texts(css(".recipe h2"))[0] }

pub fn kitchen_in(tab: BrowserTab) -> List<Text> {
  Kind.all.filter(kind => tab.count(piece(kind)) == 1).map(kind => place_of(tab, kind))
}

// `units` has the step's station and its doors.
pub fn add_step(tab: BrowserTab, words: Str, units: [Str]) {
  tab.click("Add a step")
  tab.type("Words", words)
  for label in units { tab.click(label) }
  tab.click("Save")
}

pub fn move_step_down(tab: BrowserTab, number: Int, places: Int) {
  tab.press_in(css(".designer li:nth-child({number}) button:not(.step-row *)"), "space")
  for _ in 0..places { tab.press("down") }
  tab.press("space")
}

// Each entry under "Your dinners", as its title, its score and any star.
pub fn own_dinners_in(tab: BrowserTab) -> List<Text> {
  tab.click("Menu")
  var entries = List<Text>()
  for number in 1..=tab.count(css(".own li")) {
    entry = ".own li:nth-child({number})"
    star = if tab.count(css("{entry} [data-medal=starred]")) == 1 { ", starred" } else { "" }
    entries.push(tab.texts(css("{entry} :is(strong, small)")).join(": ") + star)
  }

  tab.click("Close")
  entries
}

pub fn delete_own(tab: BrowserTab, number: Int, answer: Str = "Delete") {
  tab.click("Menu")
  tab.click(css(".own li:nth-child({number}) [aria-label='Delete this dinner']"))
  for label in [answer, "Close"] { tab.click(label) }
}

// Drags a narrow unit to its cell, and then turns and flips it by the keys.
pub fn fit(tab: BrowserTab, unit: Unit) {
  drag_to(tab, unit.kind, unit.corner.x, unit.corner.y)
  for _ in 0..3 {
    if not place_of(tab, unit.kind).contains("facing {unit.facing.name}") { tab.press("r") }
  }

  if place_of(tab, unit.kind).ends_with(unit.flipped().hinge.name) { tab.press("f") }
}
