// The unit that the player has picked, and what can be done to it.
import ./game
import ./rules/unit { Kind, Unit }

// A unit stops being selected if it's taken out of the draft.
var last_selected: Kind? = none
pub live kind: Kind? = game.kinds.first_where(it => @last_selected == it)

// It's none while the selected unit is on the tray.
pub live unit: Unit? = if @kind is some(kind) { game.kitchen.units.get(kind) } else { none }

pub live can_move = @unit is some(unit) and not game.is_stuck(unit.kind)
pub live can_turn = (@can_move and @kind != :back_door) or (@kind?.width == 2 and @unit is none)
pub live can_flip = @unit is some(unit) and unit.kind.can_flip()

// The line under the kitchen goes back to advice, in place of any refusal.
pub fn select(chosen: Kind?) {
  @last_selected = chosen
  game.clear_refusal()
}
