// The tray below the room, where the delivery waits.
import ./game
import ./picture/layout { plan_tray }
import ./rules/grid { Cell, Direction, clockwise }
import ./rules/unit { Kind, Unit }

pub live plan = plan_tray(game.kitchen.room, game.kinds.filter(kind => not game.is_stuck(kind)))

// The way that each wide unit faces, if it has been turned here.
pub var turned = Map<Kind, Direction>()

// A unit as it stands on the tray, where its cell means nothing.
pub fn unit_of(kind: Kind) -> Unit {
  Unit { kind, corner: Cell { x: 0, y: 0 }, facing: @turned.get(kind) else :south }
}

// This isn't a move, so it's neither saved nor undone.
pub fn turn(kind: Kind) { @turned[kind] = clockwise(unit_of(kind).facing) }

pub fn turn_all_back() { @turned = Map() }
