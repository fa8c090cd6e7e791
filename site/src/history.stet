// The steps that Undo and Redo go through. A spell of typing in the title is one step.
import extra/undo
import ./rules/work { Work }

var steps = undo.History<Work>.new()

// The latest step is a spell of typing that's still going on, so more typing joins it.
var is_typing = false

pub live can_undo = @steps.can_undo()
pub live can_redo = @steps.can_redo()

// `before` is the work as it was before a change that has just been made.
pub fn record(take before: Work, is_typed: Bool) {
  if not (is_typed and @is_typing) { @steps.record(before) }
  @is_typing = is_typed
}

pub fn stop_typing() { @is_typing = false }

// Returns false if there's no step to take back.
pub fn step_back(edit work: Work) -> Bool {
  stop_typing()
  @steps.undo(edit work)
}

// Returns false if there's no step to make again. There's never one during a spell of typing.
pub fn step_forward(edit work: Work) -> Bool { @steps.redo(edit work) }

// A spell of typing ends too, since it has no step left to join.
pub fn clear() {
  @steps.clear()
  stop_typing()
}
