// Cooking dinner in the kitchen as it stands.
import ./game
import ./progress
import ./refusals { explain_lack }
import ./rules/design { Design }
import ./rules/dinner { Dinner, cook_from }
import ./rules/finishing { Lack, lacking_to_cook }
import ./rules/score { dinner_counts }
import ./rules/unit { Kind }
import ./show/director { film_of, opening_frame }
import ./show/projector

// This is set once the dinner has been acted out, so as not to give away the ending.
pub var outcome: Dinner? = none

// The step that the player may carry on from. Unlike the outcome, it outlasts their changes.
pub var offer: Size? = none

// Why the draft wasn't cooked, or wasn't finished.
pub data Objection { heading: Text, reasons: List<Text> }
pub var objection: Objection? = none

// Dinner has been served, and it counts.
pub live is_solved =
  @outcome is some(result) and result.failure is none and dinner_counts(game.kitchen, game.kinds)

pub live frame = projector.frame else opening_frame(game.kitchen.room)

// The step that's being acted out, or that went wrong.
pub live current_step: Int? = projector.frame?.step

pub action serve(from: Size = 0) {
  skip if running

  (@outcome, @objection) = (none, none)
  if game.draft is some(draft) and objects_to("cook", draft, lacking_to_cook(draft)) { return }
  (pick, kitchen) = (copy game.pick, copy game.kitchen)
  (result, first) = cook_from(kitchen, game.puzzle.steps, from)
  await projector.play(film_of(kitchen, game.puzzle.steps, result, from: first))
  if result.failure is none and pick != :draft {
    progress.record_dinner(pick, kitchen, result.paces())
  }

  // Saving the score may have brought in a newer kitchen, which this dinner says nothing about.
  if game.pick != pick or game.kitchen != kitchen { return }
  @outcome = result
  @offer = if result.failure is some(failure) and failure.step > 0 { failure.step } else { none }
}

pub fn carry_on() {
  if @offer is some(step) { serve(from: step) }
}

pub fn withdraw_offer() { @offer = none }

// Once the draft's steps have changed, the offer's number may be another step's, or no step's.
task withdraw_in_a_new_recipe {
  restart on game.puzzle.steps

  withdraw_offer()
}

// A dinner says nothing about a kitchen that has changed since, so a change calls this.
pub fn clear_up() {
  serve.stop()
  projector.clear()
  (@outcome, @objection) = (none, none)
}

// Tells the player what the draft lacks, and returns whether that's anything.
pub fn objects_to(deed: Str, draft: Design, lacks: [Lack]) -> Bool {
  if lacks.is_empty() { return false }
  reasons = lacks.map(lack => explain_lack(draft, lack))
  @objection = Objection { heading: "Not ready to {deed}", reasons }
  true
}

pub fn is_blamed(kind: Kind) -> Bool {
  trouble = @outcome?.failure?.trouble else return false
  trouble.involves(kind)
}
