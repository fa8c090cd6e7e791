// Chooses a sensible way for a unit to stand, so that the player has less to correct.
import ./grid { clockwise, opposite }
import ./room { Room }
import ./unit { Unit }

// A unit is no use facing a wall, so this turns it away if it can do that on the same cells.
pub fn facing_the_room(room: Room, unit: Unit) -> Unit {
  quarter = clockwise(unit.facing)
  for facing in [unit.facing, opposite(unit.facing), quarter, opposite(quarter)] {
    turned = Unit { ..unit, facing }
    if turned.cells() == unit.cells() and not room.is_wall(turned.front()) { return turned }
  }

  unit
}
