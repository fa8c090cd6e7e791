// Chooses a sensible way for a unit to stand, so that the player has less to correct.
import ./grid { Direction, clockwise, opposite }
import ./kitchen { Kitchen }
import ./room { Room }
import ./unit { Kind, Unit }

// A unit is no use facing a wall, so this turns it away if it can do that on the same cells.
pub fn facing_the_room(room: Room, unit: Unit) -> Unit {
  quarter = clockwise(unit.facing)
  for facing in [unit.facing, opposite(unit.facing), quarter, opposite(quarter)] {
    turned = Unit { ..unit, facing }
    if turned.cells() == unit.cells() and not room.is_wall(turned.front()) { return turned }
  }

  unit
}

// The unit in the next place that it fits in this direction, hopping over whatever is between.
pub fn next_place(kitchen: Kitchen, unit: Unit, direction: Direction) -> Unit? {
  for distance in 1..max(kitchen.room.width, kitchen.room.height) {
    moved = Unit { ..unit, corner: unit.corner.moved(direction, distance) }
    if kitchen.has_room_for(moved) { return moved }
  }

  none
}

// The first place where a new unit fits, in reading order.
pub fn first_place(kitchen: Kitchen, kind: Kind) -> Unit? {
  first_place_facing(kitchen, kind, [:south, :east])
}

pub fn first_place_facing(kitchen: Kitchen, kind: Kind, facings: [Direction]) -> Unit? {
  for corner in kitchen.room.floor {
    for facing in facings {
      unit = Unit { kind, corner, facing }
      if kitchen.has_room_for(unit) { return facing_the_room(kitchen.room, unit) }
    }
  }

  none
}
