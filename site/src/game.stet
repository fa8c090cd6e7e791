// The dinner that's being planned, and the changes that the player can make to its kitchen.
import extra/undo
import ./menu { Dish }
import ./progress
import ./rules/grid { Cell, Direction, clockwise }
import ./rules/kitchen { Kitchen }
import ./rules/placing { first_place, first_place_facing, next_place }
import ./rules/unit { Kind, Unit }
import ./service

pub var dish = progress.latest()
pub live puzzle = @dish.puzzle()
pub var kitchen = @puzzle.kitchen_with(progress.layout_of(@dish))
pub var selected: Kind? = none
pub var history = undo.History<Kitchen>.new()

// The way that each wide unit faces on the tray, if it has been turned there.
var turned_on_tray = Map<Kind, Direction>()

// It's none while the selected unit is on the tray.
pub live selected_unit: Unit? = if @selected is some(kind) {
  @kitchen.units.get(kind)
} else {
  none
}

pub live can_move = @selected_unit is some(unit) and not is_fixed(unit.kind)
pub live can_turn = @can_move or (@selected?.width == 2 and @selected_unit is none)
pub live can_flip = @selected_unit is some(unit) and unit.kind.can_flip()
pub live is_untouched = @kitchen == @puzzle.kitchen_with([])

// Why the latest move was refused, if it was.
pub var refusal: Text? = none

pub fn open(chosen: Dish) {
  @dish = chosen
  @kitchen = @puzzle.kitchen_with(progress.layout_of(chosen))
  progress.record_visit(chosen)
  @history.clear()
  @turned_on_tray = Map()
  select(none)
  service.clear_up()
}

// Takes up another tab's changes to this kitchen. Undo would wipe them out, so it starts afresh.
pub fn catch_up() {
  saved = @puzzle.kitchen_with(progress.layout_of(@dish))
  if saved == @kitchen { return }
  @kitchen = saved
  @history.clear()
  @refusal = none
  service.clear_up()
}

pub fn select(kind: Kind?) {
  @selected = kind
  @refusal = none
}

pub fn is_fixed(kind: Kind) -> Bool { @puzzle.fixed.has(kind) }

// A unit as it stands on the tray, where its cell means nothing.
pub fn unfitted(kind: Kind) -> Unit {
  Unit { kind, corner: Cell { x: 0, y: 0 }, facing: @turned_on_tray.get(kind) else :south }
}

pub fn put(unit: Unit) {
  var changed = copy @kitchen
  if not @puzzle.allows(unit) {
    refuse_to_move(unit.kind)
  } else if changed.put(unit) {
    change_to(changed)
  } else {
    refuse("There's no room for the {unit.kind.label} there.")
  }
}

pub fn send_back(kind: Kind) {
  if is_fixed(kind) { return refuse_to_move(kind) }
  var changed = copy @kitchen
  changed.remove(kind)
  change_to(changed)
}

pub fn refuse_to_move(kind: Kind) {
  if kind == :cat { return refuse("The cat is not going anywhere.") }
  refuse("The {kind.label} is fixed in place.")
}

fn refuse(why: Str) {
  if begin_move() { @refusal = why }
}

pub fn fit_anywhere(kind: Kind) {
  if @turned_on_tray.get(kind) is some(facing)
      and first_place_facing(@kitchen, kind, [facing]) is some(unit) {
    put(unit)
  } else if first_place(@kitchen, kind) is some(unit) {
    put(unit)
  } else {
    refuse("There's no room for the {kind.label}.")
  }
}

pub fn turn() {
  if @selected_unit is some(unit) {
    put(@kitchen.turned(unit))
  } else if @selected is some(kind) and @can_turn {
    @turned_on_tray[kind] = clockwise(unfitted(kind).facing)
    @refusal = none
  }
}

pub fn flip() {
  if @selected_unit is some(unit) and @can_flip { put(unit.flipped()) }
}

pub fn nudge(direction: Direction) {
  unit = @selected_unit else return
  if next_place(@kitchen, unit, direction) is some(moved) { put(moved) }
}

pub fn take_hint() {
  hint = @puzzle.next_hint(@kitchen) else return
  change_to(@puzzle.with_hint(@kitchen, hint))
  select(hint.kind)
}

pub fn start_over() { change_to(@puzzle.kitchen_with([])) }

pub fn step_back() {
  if begin_move() and @history.undo(edit @kitchen) { note_change() }
}

pub fn step_forward() {
  if begin_move() and @history.redo(edit @kitchen) { note_change() }
}

// Every move starts here, and makes this the dinner that a reload opens. Saving that also brings in
// whatever the tab missed while it was asleep. If that's a newer kitchen, this returns false, since
// the move was meant for the old one.
fn begin_move() -> Bool {
  shown = copy @kitchen
  progress.record_visit(@dish)
  catch_up()
  @kitchen == shown
}

fn change_to(take changed: Kitchen) {
  @refusal = none
  if not begin_move() or changed == @kitchen { return }
  @history.record(replace(edit @kitchen, changed))
  note_change()
}

fn note_change() {
  @refusal = none
  progress.record_layout(@dish, @kitchen.units.values())
  service.clear_up()
}
