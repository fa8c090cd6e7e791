// The dinner that's being planned, and the changes that the player can make to its kitchen.
import ./history
import ./menu { Pick }
import ./progress
import ./rules/design { Design }
import ./rules/grid { Cell, Direction, clockwise }
import ./rules/kitchen { Kitchen }
import ./rules/puzzle { Puzzle }
import ./rules/refusal { Refusal }
import ./rules/unit { Kind, Unit }
import ./rules/work { Work }
import ./service

pub var pick = progress.latest()
pub var work = saved_work(@pick)

pub live draft: Design? = if @work is :design(design) { design } else { none }
pub live puzzle: Puzzle = @work.puzzle()
pub live kitchen: Kitchen = @work.kitchen()
pub live kinds: List<Kind> = @draft?.kinds else @puzzle.kinds()
pub live waiting: List<Kind> = @kitchen.waiting(@kinds)

// A unit stops being selected if it's taken out of the draft.
var last_selected: Kind? = none
pub live selected: Kind? = @kinds.first_where(kind => @last_selected == kind)

// The way that each wide unit faces on the tray, if it has been turned there.
var turned_on_tray = Map<Kind, Direction>()

// It's none while the selected unit is on the tray.
pub live selected_unit: Unit? = if @selected is some(kind) {
  @kitchen.units.get(kind)
} else {
  none
}

pub live can_move = @selected_unit is some(unit) and not is_stuck(unit.kind)

pub live can_turn =
  (@can_move and @selected != :back_door) or (@selected?.width == 2 and @selected_unit is none)

pub live can_flip = @selected_unit is some(unit) and unit.kind.can_flip()
pub live is_untouched = @kitchen == @puzzle.kitchen_with([])

// Why the latest move was refused, if it was.
pub var refusal: Refusal? = none

fn saved_work(chosen: Pick) -> Work {
  dinner = chosen.puzzle() else return :design(progress.draft() else panic("there's no draft"))
  :play(dinner, dinner.kitchen_with(progress.layout_of(chosen)))
}

// If it turns out that another tab has deleted it, this opens what a reload would.
pub fn open(chosen: Pick) {
  progress.record_visit(chosen)
  open_latest()
}

// The player is starting afresh, so nothing stays picked, or turned on the tray.
fn open_latest() {
  latest = progress.latest()
  take_up(latest, saved_work(latest))
  @turned_on_tray = Map()
  select(none)
}

// Follows another tab's changes. The player is still at the same dinner, unless that has gone, so
// they keep the unit that they've picked and any turn on the tray.
pub fn catch_up() {
  if not progress.has(@pick) { return open_latest() }
  saved = saved_work(@pick)
  if saved != @work { take_up(@pick, saved) }
}

// Shows work that comes from the save, and not from a move here. Undo would write older work over
// it, so that starts afresh.
fn take_up(take chosen: Pick, take saved: Work) {
  // A link may lead to the very dinner that's open, whose offer is still good.
  if chosen != @pick or saved != @work { service.withdraw_offer() }
  (@pick, @work) = (chosen, saved)
  history.clear()
  clear_up()
}

// A refusal, a report or a dinner under way is about the work as it was before.
fn clear_up() {
  @refusal = none
  service.clear_up()
}

pub fn select(kind: Kind?) {
  @last_selected = kind
  @refusal = none
}

pub fn is_fixed(kind: Kind) -> Bool { @puzzle.fixed.has(kind) }

// The designer can move even a unit that's fixed.
pub fn is_stuck(kind: Kind) -> Bool { is_fixed(kind) and @draft is none }

// A unit as it stands on the tray, where its cell means nothing.
pub fn unfitted(kind: Kind) -> Unit {
  Unit { kind, corner: Cell { x: 0, y: 0 }, facing: @turned_on_tray.get(kind) else :south }
}

pub fn put(unit: Unit) { attempt(() => @work.with_fitted(unit)) }

pub fn send_back(kind: Kind) { attempt(() => @work.with_delivered(kind)) }

pub fn refuse(why: Refusal) {
  if begin_move() { @refusal = why }
}

pub fn fit_anywhere(kind: Kind) {
  unit = @work.first_place(kind, @turned_on_tray.get(kind))
    else return refuse(:no_room_anywhere_for(kind))
  put(unit)
}

pub fn turn() {
  if @selected_unit is some(unit) {
    put(@kitchen.turned(unit))
  } else if @selected is some(kind) and @can_turn {
    @turned_on_tray[kind] = clockwise(unfitted(kind).facing)
    @refusal = none
  }
}

pub fn flip() {
  if @selected_unit is some(unit) and @can_flip { put(unit.flipped()) }
}

pub fn nudge(direction: Direction) {
  unit = @selected_unit else return
  if @work.next_place(unit, direction) is some(moved) { put(moved) }
}

pub fn take_hint() {
  hint = @puzzle.next_hint(@kitchen) else return
  change_to(:play(@puzzle, @puzzle.with_hint(@kitchen, hint)))
  select(hint.kind)
}

pub fn start_over() {
  change_to(:play(@puzzle, @puzzle.kitchen_with([])))
  service.withdraw_offer()
}

// Makes a move, or says why it's refused.
pub fn attempt(move: fn() -> Work fails Refusal) {
  changed = move() catch why { return refuse(why) }
  change_to(changed)
}

pub fn step_back() {
  if begin_move() and history.step_back(edit @work) { note_change() }
}

pub fn step_forward() {
  if begin_move() and history.step_forward(edit @work) { note_change() }
}

// Every move starts here, and makes this the dinner that a reload opens. Saving that also brings in
// whatever the tab missed while it was asleep. If that changes what's open, this returns false,
// since the move was meant for what was there before.
pub fn begin_move() -> Bool {
  shown = (copy @pick, copy @work)
  progress.record_visit(shown.0)
  catch_up()
  (@pick, @work) == shown
}

pub fn change_to(take changed: Work, is_typed: Bool = false) {
  @refusal = none
  if not begin_move() or changed == @work { return }
  history.record(replace(edit @work, changed), is_typed)
  note_change()
}

fn note_change() {
  match copy @work {
    :play(_, fitted) => progress.record_layout(@pick, fitted.units.values())
    :design(design) => progress.record_draft(design)
  }

  clear_up()
}
