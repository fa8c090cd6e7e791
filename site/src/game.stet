// The dinner that's being planned, and the changes that the player can make to its kitchen.
import extra/undo
import ./menu { Pick }
import ./progress
import ./refusals { explain_refusal }
import ./rules/design { Design, Refusal }
import ./rules/grid { Cell, Direction, clockwise }
import ./rules/kitchen { Kitchen }
import ./rules/placing {
  first_place, first_place_facing, first_place_in_the_wall, next_place, next_place_in_the_wall,
}
import ./rules/puzzle { Puzzle }
import ./rules/unit { Kind, Unit }
import ./service

// What moves change, and Undo brings back: a dinner's kitchen, or the whole of the draft.
pub type Work = play(Puzzle, Kitchen) | design(Design)

pub var pick = progress.latest()
pub var work = saved_work(@pick)
pub var history = undo.History<Work>.new()

pub live draft: Design? = if @work is :design(design) { design } else { none }

pub live puzzle: Puzzle = match @work {
  :play(dinner, _) => dinner
  :design(design) => design.puzzle()
}

pub live kitchen: Kitchen = match @work {
  :play(_, fitted) => fitted
  :design(design) => design.kitchen()
}

pub live kinds: List<Kind> = @draft?.kinds else @puzzle.kinds()
pub live waiting: List<Kind> = @kitchen.waiting(@kinds)

// A unit stops being selected if it's taken out of the draft.
var last_selected: Kind? = none
pub live selected: Kind? = @kinds.first_where(kind => @last_selected == kind)

// The way that each wide unit faces on the tray, if it has been turned there.
var turned_on_tray = Map<Kind, Direction>()

// It's none while the selected unit is on the tray.
pub live selected_unit: Unit? = if @selected is some(kind) {
  @kitchen.units.get(kind)
} else {
  none
}

pub live can_move = @selected_unit is some(unit) and not is_stuck(unit.kind)

pub live can_turn =
  (@can_move and @selected != :back_door) or (@selected?.width == 2 and @selected_unit is none)

pub live can_flip = @selected_unit is some(unit) and unit.kind.can_flip()
pub live is_untouched = @kitchen == @puzzle.kitchen_with([])

// Why the latest move was refused, if it was.
pub var refusal: Text? = none

fn saved_work(chosen: Pick) -> Work {
  dinner = chosen.puzzle() else return :design(progress.draft() else panic("there's no draft"))
  :play(dinner, dinner.kitchen_with(progress.layout_of(chosen)))
}

// If it turns out that another tab has deleted it, this opens what a reload would.
pub fn open(chosen: Pick) {
  progress.record_visit(chosen)
  show_latest()
}

fn show_latest() {
  shown = (copy @pick, copy @work)
  @pick = progress.latest()
  @work = saved_work(@pick)

  // A link may lead to the very dinner that's open.
  if (@pick, @work) != shown { service.withdraw_offer() }
  @history.clear()
  @turned_on_tray = Map()
  select(none)
  service.clear_up()
}

// Takes up another tab's changes to this work. Undo would wipe them out, so it starts afresh.
pub fn catch_up() {
  if not progress.has(@pick) { return show_latest() }
  saved = saved_work(@pick)
  if saved == @work { return }
  @work = saved
  @history.clear()
  @refusal = none
  service.clear_up()
  service.withdraw_offer()
}

pub fn select(kind: Kind?) {
  @last_selected = kind
  @refusal = none
}

pub fn is_fixed(kind: Kind) -> Bool { @puzzle.fixed.has(kind) }

// The designer can move even a unit that's fixed.
pub fn is_stuck(kind: Kind) -> Bool { is_fixed(kind) and @draft is none }

// A unit as it stands on the tray, where its cell means nothing.
pub fn unfitted(kind: Kind) -> Unit {
  Unit { kind, corner: Cell { x: 0, y: 0 }, facing: @turned_on_tray.get(kind) else :south }
}

// The unit as it would stand if it were put there, or none if there's no room.
pub fn placed(unit: Unit) -> Unit? {
  if @draft is some(design) { return design.placed(unit) }
  if @kitchen.has_room_for(unit) { unit } else { none }
}

pub fn put(unit: Unit) {
  if @draft is not none { return redesign(design => design.with_fitted(unit)) }
  var changed = copy @kitchen
  if not @puzzle.allows(unit) {
    refuse_to_move(unit.kind)
  } else if changed.put(unit) {
    change_to(:play(@puzzle, changed))
  } else {
    refuse(explain_refusal(:no_room_for(unit.kind)))
  }
}

pub fn send_back(kind: Kind) {
  if @draft is not none { return redesign(design => design.with_delivered(kind)) }
  if is_fixed(kind) { return refuse_to_move(kind) }
  var changed = copy @kitchen
  changed.remove(kind)
  change_to(:play(@puzzle, changed))
}

pub fn refuse_to_move(kind: Kind) {
  if kind == :cat { return refuse("The cat is not going anywhere.") }
  refuse("The {kind.label} is fixed in place.")
}

fn refuse(why: Str) {
  if begin_move() { @refusal = why }
}

pub fn fit_anywhere(kind: Kind) {
  if place_for(kind) is some(unit) {
    put(unit)
  } else {
    refuse("There's no room for the {kind.label}.")
  }
}

fn place_for(kind: Kind) -> Unit? {
  if @draft is some(design) and kind == :back_door {
    return first_place_in_the_wall(design, unfitted(kind))
  }

  if @turned_on_tray.get(kind) is some(facing)
      and first_place_facing(@kitchen, kind, [facing]) is some(unit) {
    return unit
  }

  first_place(@kitchen, kind)
}

pub fn turn() {
  if @selected_unit is some(unit) {
    put(@kitchen.turned(unit))
  } else if @selected is some(kind) and @can_turn {
    @turned_on_tray[kind] = clockwise(unfitted(kind).facing)
    @refusal = none
  }
}

pub fn flip() {
  if @selected_unit is some(unit) and @can_flip { put(unit.flipped()) }
}

pub fn nudge(direction: Direction) {
  unit = @selected_unit else return
  next = if @draft is some(design) and unit.kind == :back_door {
    next_place_in_the_wall(design, unit, direction)
  } else {
    next_place(@kitchen, unit, direction)
  }

  if next is some(moved) { put(moved) }
}

pub fn take_hint() {
  hint = @puzzle.next_hint(@kitchen) else return
  change_to(:play(@puzzle, @puzzle.with_hint(@kitchen, hint)))
  select(hint.kind)
}

pub fn start_over() {
  change_to(:play(@puzzle, @puzzle.kitchen_with([])))
  service.withdraw_offer()
}

// Makes an edit to the draft, or says why it's refused.
pub fn redesign(edited: fn(Design) -> Design fails Refusal) {
  changed = edited(@draft else return) catch why { return refuse(explain_refusal(why)) }
  change_to(:design(changed))
}

// A spell of typing is one step to undo, and this is true once it has changed the title.
var is_typing = false

pub fn retitle(title: Str) {
  design = copy (@draft else return)
  change_to(:design(Design { ..design, title }), is_typed: true)
}

pub fn stop_typing() { @is_typing = false }

pub fn step_back() {
  if begin_move() and @history.undo(edit @work) { note_change() }
}

pub fn step_forward() {
  if begin_move() and @history.redo(edit @work) { note_change() }
}

// Every move starts here, and makes this the dinner that a reload opens. Saving that also brings in
// whatever the tab missed while it was asleep. If that changes what's open, this returns false,
// since the move was meant for what was there before.
pub fn begin_move() -> Bool {
  shown = (copy @pick, copy @work)
  progress.record_visit(shown.0)
  catch_up()
  (@pick, @work) == shown
}

fn change_to(take changed: Work, is_typed: Bool = false) {
  @refusal = none
  if not begin_move() or changed == @work { return }
  before = replace(edit @work, changed)
  is_same_spell = is_typed and @is_typing and @history.can_undo()
  if not is_same_spell { @history.record(before) }
  note_change()
  @is_typing = is_typed
}

fn note_change() {
  stop_typing()
  @refusal = none
  match copy @work {
    :play(_, fitted) => progress.record_layout(@pick, fitted.units.values())
    :design(design) => progress.record_draft(design)
  }

  service.clear_up()
}
