// Starting the draft, the edits that only its designer can make, and what becomes of it.
import widgets/dialog
import ./game
import ./progress
import ./rules/design { Design }
import ./rules/finishing { lacking_to_finish }
import ./rules/grid { Cell }
import ./rules/refusal { Refusal }
import ./rules/scene { Step }
import ./rules/unit { Kind }
import ./selection
import ./service

pub table Part | label: Str {
  room         | "Room"
  units        | "Units"
  recipe       | "Recipe"
}

// The part of the draft that the card shows.
pub var part = Part.units

pub fn show(chosen: Part) { @part = chosen }

// Returns false if the player would rather keep the draft that they have.
pub fn start(design: Design) -> Bool {
  if not progress.record_first_draft(design) {
    is_sure = await dialog.confirm(
      "Replace your draft?",
      detail: "There's only one draft, and the one you have will be lost.",
      accept: "Replace",
      is_destructive: true,
    )
    if not is_sure { return false }
    progress.record_draft(design)
  }

  @part = if design.kinds.is_empty() { :room } else { :units }
  game.open(:draft)
  true
}

// Makes an edit to the draft, or says why it's refused.
pub fn redesign(edited: fn(Design) -> Design fails Refusal) {
  draft = copy (game.draft else return)
  game.attempt(() => :design(edited(draft)))
}

pub fn retitle(title: Str) {
  draft = copy (game.draft else return)
  game.change_to(:design(Design { ..draft, title }), is_typed: true)
}

// Swaps floor and wall inside the room, or moves the doorway to a cell of the outer wall.
pub fn press_cell(cell: Cell) {
  redesign(draft => {
    if not draft.room.is_inside(cell) { return draft.with_doorway(cell) }
    draft.with_wall(cell, draft.room.is_floor(cell))
  })
}

pub fn add_or_remove(kind: Kind) {
  if game.kinds.has(kind) { return redesign(draft => draft.without(kind)) }
  redesign(draft => draft.with_delivered(kind))
  selection.select(kind)
}

pub live can_fix =
  game.draft is not none and selection.unit is some(unit) and not unit.kind.is_always_fixed()

pub fn fix_or_free() {
  if selection.kind is some(kind) and @can_fix {
    redesign(draft => draft.with_fixed(kind, not draft.fixed.has(kind)))
  }
}

// An index that's one past the last adds a step.
pub fn write_step(index: Size, step: Step) {
  change_steps(steps => if index < steps.size { steps[index] = step } else { steps.push(step) })
}

pub fn remove_step(index: Size) { change_steps(steps => _ = steps.remove(index)) }

pub fn move_step(from: Size, to: Size) {
  change_steps(steps => {
    moved = steps.remove(from)
    steps.insert(to, moved)
  })
}

fn change_steps(change: fn(edit List<Step>)) {
  var steps = copy game.puzzle.steps
  change(edit steps)
  redesign(draft => draft.with_steps(steps))
}

pub fn finish() {
  if not game.begin_move() { return }
  draft = copy (game.draft else return)
  service.clear_up()
  if service.objects_to("finish", draft, lacking_to_finish(draft)) { return }
  progress.record_finish(draft)
  game.open(:own(draft))
}

pub action delete(dinner: Design) {
  skip if running

  is_sure = await dialog.confirm(
    "Delete {dinner.title}?",
    detail: "Its kitchen and its score will go too.",
    accept: "Delete",
    is_destructive: true,
  )
  if not is_sure { return }
  progress.delete(dinner)
  game.catch_up()
}
