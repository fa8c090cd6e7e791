// Cooking dinner in the kitchen as it stands.
import ./game
import ./progress
import ./rules/dinner { Dinner, cook }
import ./rules/unit { Kind }
import ./show/director { film_of, opening_frame }
import ./show/projector

// This is set once the dinner has been acted out, so as not to give away the ending.
pub var outcome: Dinner? = none

pub live is_served = @outcome is some(result) and result.failure is none

pub live frame = projector.frame else opening_frame(game.kitchen.room)

// The step that's being acted out, or that went wrong.
pub live current_step: Int? = projector.frame?.step

pub action serve() {
  skip if running

  @outcome = none
  (pick, kitchen) = (copy game.pick, copy game.kitchen)
  result = cook(kitchen, game.puzzle.steps)
  await projector.play(film_of(kitchen, game.puzzle.steps, result))
  if result.failure is none and pick != :draft { progress.record_dinner(pick, result.paces()) }

  // Saving the score may have brought in a newer kitchen, which this dinner says nothing about.
  if game.pick == pick and game.kitchen == kitchen { @outcome = result }
}

// A dinner says nothing about a kitchen that has changed since, so a change calls this.
pub fn clear_up() {
  serve.stop()
  projector.clear()
  @outcome = none
}

pub fn is_blamed(kind: Kind) -> Bool {
  trouble = @outcome?.failure?.trouble else return false
  trouble.involves(kind)
}
