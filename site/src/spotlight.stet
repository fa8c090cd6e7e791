// The one step of the recipe that the floor shows, if the player is looking at one.
import ./game
import ./rules/scene { Step }
import ./rules/unit { Kind }
import ./service

var hovered: Int? = none
pub var pinned: Int? = none

// The step that's being acted out comes first.
live index: Int? = if service.current_step is some(current) and current < game.puzzle.steps.size {
  current
} else if @hovered is some(over) {
  over
} else {
  @pinned
}

live step: Step? = if @index is some(chosen) { game.puzzle.steps.get(chosen) } else { none }

pub fn hover(over: Int?) { @hovered = over }

pub fn toggle_pin(chosen: Int) {
  if not service.serve.running { service.clear_up() }
  @pinned = if @pinned == chosen { none } else { chosen }
}

task forget_in_a_new_kitchen {
  restart on game.dish

  (@hovered, @pinned) = (none, none)
}

// Says whether a unit's arc, or the place to stand in front of it, belongs to the step.
pub type Emphasis = plain | lit | dimmed

pub fn emphasis_of(kind: Kind) -> Emphasis {
  shown = @step else return :plain
  if shown.station == kind or shown.open.has(kind) { :lit } else { :dimmed }
}
