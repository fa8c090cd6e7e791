// Chooses a sensible way for a unit to stand, so that the player has less to correct.
import ./design { Design }
import ./grid { Cell, Direction, clockwise, opposite }
import ./kitchen { Kitchen }
import ./room { Room }
import ./unit { Kind, Unit }

// A unit is no use facing a wall, so this turns it away if it can do that on the same cells.
pub fn facing_the_room(room: Room, unit: Unit) -> Unit {
  quarter = clockwise(unit.facing)
  for facing in [unit.facing, opposite(unit.facing), quarter, opposite(quarter)] {
    turned = Unit { ..unit, facing }
    if turned.cells() == unit.cells() and not room.is_wall(turned.front()) { return turned }
  }

  unit
}

// The unit in the next place that it fits in this direction, hopping over whatever is between.
pub fn next_place(kitchen: Kitchen, unit: Unit, direction: Direction) -> Unit? {
  for distance in 1..max(kitchen.room.width, kitchen.room.height) {
    moved = Unit { ..unit, corner: unit.corner.moved(direction, distance) }
    if kitchen.has_room_for(moved) { return moved }
  }

  none
}

// The first place where a new unit fits, in reading order.
pub fn first_place(kitchen: Kitchen, kind: Kind) -> Unit? {
  first_place_facing(kitchen, kind, [:south, :east])
}

pub fn first_place_facing(kitchen: Kitchen, kind: Kind, facings: [Direction]) -> Unit? {
  for corner in kitchen.room.floor {
    for facing in facings {
      unit = Unit { kind, corner, facing }
      if kitchen.has_room_for(unit) { return facing_the_room(kitchen.room, unit) }
    }
  }

  none
}

fn places_in_the_wall(draft: Design, back_door: Unit) -> List<Unit> {
  draft.room.cells().filter_map(corner => draft.placed(Unit { ..back_door, corner }))
}

// The first place for a back door that has clear floor in front of it, or else the first of all.
pub fn first_place_in_the_wall(draft: Design, back_door: Unit) -> Unit? {
  places = places_in_the_wall(draft, back_door)
  kitchen = draft.kitchen()
  places.min_by(door => not kitchen.has_room_for(Unit { ..door, corner: door.front() }))
}

// The back door's next place in this direction. If there's none in line, it goes round a corner.
pub fn next_place_in_the_wall(draft: Design, back_door: Unit, direction: Direction) -> Unit? {
  places_in_the_wall(draft, back_door)
    .filter(door => cells_beyond(back_door.corner, door.corner, direction) > 0)
    .min_by(
      door => (
        cells_beyond(back_door.corner, door.corner, clockwise(direction)).abs(),
        cells_beyond(back_door.corner, door.corner, direction),
      )
    )
}

fn cells_beyond(from: Cell, to: Cell, direction: Direction) -> Int {
  way = Cell { x: 0, y: 0 }.moved(direction)
  (Int(to.x) - from.x) * way.x + (Int(to.y) - from.y) * way.y
}
