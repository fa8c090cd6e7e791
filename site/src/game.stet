// The dinner or the draft that's open. It's kept the same as the save, which other tabs share, so
// every change to it comes through here.
import ./history
import ./menu { Pick }
import ./progress
import ./rules/design { Design }
import ./rules/kitchen { Kitchen }
import ./rules/puzzle { Puzzle }
import ./rules/refusal { Refusal }
import ./rules/unit { Kind }
import ./rules/work { Work }
import ./selection
import ./service
import ./tray

pub var pick = progress.latest()
pub var work = saved_work(@pick)

pub live draft: Design? = if @work is :design(design) { design } else { none }
pub live puzzle: Puzzle = @work.puzzle()
pub live kitchen: Kitchen = @work.kitchen()
pub live kinds: List<Kind> = @draft?.kinds else @puzzle.kinds()
pub live waiting: List<Kind> = @kitchen.waiting(@kinds)
pub live is_untouched = @kitchen == @puzzle.kitchen_with([])

// Why the latest move was refused, if it was.
pub var refusal: Refusal? = none

pub fn is_fixed(kind: Kind) -> Bool { @puzzle.fixed.has(kind) }

// The designer can move even a unit that's fixed.
pub fn is_stuck(kind: Kind) -> Bool { is_fixed(kind) and @draft is none }

fn saved_work(chosen: Pick) -> Work {
  dinner = chosen.puzzle() else return :design(progress.draft() else panic("there's no draft"))
  :play(dinner, dinner.kitchen_with(progress.layout_of(chosen)))
}

// If it turns out that another tab has deleted it, this opens what a reload would.
pub fn open(chosen: Pick) {
  progress.record_visit(chosen)
  open_latest()
}

// The player is starting afresh, so nothing stays picked, or turned on the tray.
fn open_latest() {
  latest = progress.latest()
  take_up(latest, saved_work(latest))
  tray.turn_all_back()
  selection.select(none)
}

// Follows another tab's changes. The player is still at the same dinner, unless that has gone, so
// they keep the unit that they've picked and any turn on the tray.
pub fn catch_up() {
  if not progress.has(@pick) { return open_latest() }
  saved = saved_work(@pick)
  if saved != @work { take_up(@pick, saved) }
}

// Shows work that comes from the save, and not from a move here. Undo would write older work over
// it, so that starts afresh.
fn take_up(take chosen: Pick, take saved: Work) {
  // A link may lead to the very dinner that's open, whose offer is still good.
  if chosen != @pick or saved != @work { service.withdraw_offer() }
  (@pick, @work) = (chosen, saved)
  history.clear()
  clear_up()
}

// Every move starts here, and makes this the dinner that a reload opens. Saving that also brings in
// whatever the tab missed while it was asleep. If that changes what's open, this returns false,
// since the move was meant for what was there before.
pub fn begin_move() -> Bool {
  shown = (copy @pick, copy @work)
  progress.record_visit(shown.0)
  catch_up()
  (@pick, @work) == shown
}

// Makes a move, or says why it's refused.
pub fn attempt(move: fn() -> Work fails Refusal) {
  changed = move() catch why { return refuse(why) }
  change_to(changed)
}

pub fn refuse(why: Refusal) {
  if begin_move() { @refusal = why }
}

pub fn clear_refusal() { @refusal = none }

// `is_typed` says that the change is one key of a spell of typing.
pub fn change_to(take changed: Work, is_typed: Bool = false) {
  @refusal = none
  if not begin_move() or changed == @work { return }
  history.record(replace(edit @work, changed), is_typed)
  save_change()
}

pub fn step_back() {
  if begin_move() and history.step_back(edit @work) { save_change() }
}

pub fn step_forward() {
  if begin_move() and history.step_forward(edit @work) { save_change() }
}

fn save_change() {
  match copy @work {
    :play(_, fitted) => progress.record_layout(@pick, fitted.units.values())
    :design(design) => progress.record_draft(design)
  }

  clear_up()
}

// A refusal, a report or a dinner under way is about the work as it was before.
fn clear_up() {
  @refusal = none
  service.clear_up()
}
