// A room with units in it. Only this file can change one, so nothing else can break its claims.
import ./grid { Cell, clockwise, opposite }
import ./room { Room }
import ./unit { Kind, Unit }

// The units that are `fixed` are those that the player can't move.
pub type Kitchen {
  pub readonly room: Room,
  pub readonly fixed: List<Kind>,
  pub readonly units: Map<Kind, Unit>,
}
  claim every kind, unit in @units { unit.kind == kind }
  // Units stand on whole cells of the floor, and never on the same one.
  claim every _, unit in @units {
    every cell: Cell {
      if unit.occupies(cell) { @room.floor.has(cell) }
    }
  }
  claim every kind, unit in @units {
    every other_kind, other in @units { kind == other_kind or not unit.overlaps(other) }
  }

pub fn Kitchen.new(room: Room, fixed: [Kind] = []) -> Kitchen {
  Kitchen { room, fixed, units: Map() }
}

// Those of a dinner's units that are still in the delivery.
pub fn Kitchen.waiting(self, kinds: [Kind]) -> List<Kind> {
  kinds.filter(kind => not @units.has(kind))
}

// A unit doesn't get in its own way, since it leaves its old place when it's put in a new one.
pub fn Kitchen.has_room_for(self, unit: Unit) -> Bool {
  claim result == every cell: Cell {
    if unit.occupies(cell) {
      @room.floor.has(cell)
        and every kind, other in @units { kind == unit.kind or not other.occupies(cell) }
    }
  }

  @room.floor.has(unit.corner)
    and @room.floor.has(unit.far_end())
    and @units.all((kind, other) => kind == unit.kind or not unit.overlaps(other))
}

// Fits the unit, or moves it if it's already fitted. Returns false if there's no room for it.
pub fn Kitchen.put(edit self, unit: Unit) -> ignorable Bool {
  claim result == (old self).has_room_for(unit)
  claim if result { @units.get(unit.kind) == unit } else { identical(self, old self) }
  claim every kind: Kind {
    kind == unit.kind or @units.get(kind) == (old @units).get(kind)
  }

  claim @room == old @room and @fixed == old @fixed

  if not @has_room_for(unit) { return false }
  @units[unit.kind] = unit
  true
}

pub fn Kitchen.remove(edit self, kind: Kind) {
  claim not @units.has(kind)
  claim every other: Kind {
    other == kind or @units.get(other) == (old @units).get(other)
  }

  claim @room == old @room and @fixed == old @fixed

  _ = @units.swap_remove(kind)
}

// The unit after a quarter turn clockwise. A wide one keeps either of its cells, and if it has no
// room to lie the other way, it makes a half turn.
pub fn Kitchen.turned(self, unit: Unit) -> Unit {
  claim result.kind == unit.kind and result.facing != unit.facing

  quarter = Unit { ..unit, facing: clockwise(unit.facing) }
  for kept in unit.cells() {
    for shift in 0..unit.kind.width {
      candidate = Unit { ..quarter, corner: kept.moved(quarter.lengthwise(), -shift) }
      if @has_room_for(candidate) { return candidate }
    }
  }

  Unit { ..unit, facing: opposite(unit.facing) }
}
