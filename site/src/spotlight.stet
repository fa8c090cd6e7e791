// The one step of the recipe that the floor shows, if the player is looking at one.
import ./game
import ./rules/scene { Step }
import ./rules/unit { Kind }
import ./service

var hovered: Int? = none
pub var pinned: Int? = none

live blocked: Int? = service.outcome?.failure.map(failure => Int(failure.step))

// The step that's being acted out comes first, and then the one that the player is looking at.
live index: Int? = if service.serve.running {
  service.current_step
} else if @hovered is not none {
  @hovered
} else if @pinned is not none {
  @pinned
} else {
  @blocked
}

live step: Step? = if @index is some(chosen) { game.puzzle.steps.get(chosen) } else { none }

pub fn hover(over: Int?) { @hovered = over }

pub fn toggle_pin(chosen: Int) {
  @pinned = if @pinned == chosen { none } else { chosen }
}

// A step that was pinned earlier would hide the one that's blocked.
task unpin_for_a_failure {
  run while @blocked is not none

  @pinned = none
}

task forget_in_a_new_recipe {
  restart on game.pick, game.puzzle.steps

  (@hovered, @pinned) = (none, none)
}

// Says whether a unit's arc, or the place to stand in front of it, belongs to the step.
pub type Emphasis = plain | lit | dimmed

pub fn emphasis_of(kind: Kind) -> Emphasis {
  shown = @step else return :plain
  if shown.station == kind or shown.open.has(kind) { :lit } else { :dimmed }
}
