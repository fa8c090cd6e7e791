// What a step's doors hit as they open.
import ./grid { Cell }
import ./kitchen { Kitchen }
import ./swing { cell_size }
import ./thing { Thing, door_of, solid_things }
import ./unit { Kind }

pub data Bump { door: Kind, against: Thing }

// If this says that a door misses something, it has no square centimetre in common with it.
pub fn hits(kitchen: Kitchen, door: Kind, thing: Thing) -> Bool {
  claim if not result and door_of(kitchen, door) is some(swing) {
    match thing {
      :door(kind) => if kind != door and door_of(kitchen, kind) is some(other) {
        every cell: Cell { swing.misses_in(other, cell) }
      }
      else => every cell: Cell {
        every x in 0..cell_size, y in 0..cell_size {
          if swing.sweeps(cell, x, y) { not thing.is_on(kitchen, cell) }
        }
      }
    }
  }

  // Nor does it see a hit where there's none.
  claim if result {
    door_of(kitchen, door) is some(swing) and match thing {
      :door(kind) => kind != door
        and door_of(kitchen, kind) is some(other)
        and swing.shared_spot(other) is not none
      else => any cell in swing.swept_cells() { thing.is_on(kitchen, cell) }
    }
  }

  swing = door_of(kitchen, door) else return false
  match thing {
    :door(kind) => kind != door and door_of(kitchen, kind) is some(other) and swing.crosses(other)
    else => swing.swept_cells().any(cell => thing.is_on(kitchen, cell))
  }
}

// What these doors hit if they all open together. Two that clash are each listed against the other.
pub fn bumps(kitchen: Kitchen, open: [Kind], cook: Cell) -> List<Bump> {
  claim every bump: Bump {
    result.has(bump)
      == (open.has(bump.door)
        and (solid_things(open).has(bump.against) or bump.against == :cook(cook))
        and hits(kitchen, bump.door, bump.against))
  }

  // Two doors clash only if both have to be open.
  claim every bump in result {
    if bump.against is :door(other) { open.has(bump.door) and open.has(other) }
  }

  things = solid_things(open) + [Thing.cook(cook)]
  var found = List<Bump>()
  for index, door in open {
    invariant every bump: Bump {
      found.has(bump)
        == (open[..index].has(bump.door)
          and things.has(bump.against)
          and hits(kitchen, bump.door, bump.against))
    }

    found.extend(bumps_of(kitchen, door, things))
  }

  found
}

// The report tells a clash only once, so it would be lost if only one of the doors had it.
pub proof fn clashes_are_mutual(kitchen: Kitchen, one: Kind, other: Kind) {
  claim if hits(kitchen, one, :door(other)) returns true
      and hits(kitchen, other, :door(one)) returns is_hit {
    is_hit
  }
}

// A door may pass as close to the cook as it likes, so long as it keeps out of their cell.
pub proof fn the_cook_takes_up_one_cell(kitchen: Kitchen, door: Kind, cook: Cell) {
  claim if hits(kitchen, door, :cook(cook)) returns is_hit {
    is_hit == (door_of(kitchen, door) is some(swing) and swing.swept_cells().has(cook))
  }
}

// The cook comes back to the station from each errand, so a door that would rest there is a bump.
pub proof fn no_door_rests_on_the_cook(kitchen: Kitchen, door: Kind, cook: Cell) {
  claim if Thing.door(door).is_on(kitchen, cook) returns true
      and hits(kitchen, door, :cook(cook)) returns is_hit {
    is_hit
  }
}

fn bumps_of(kitchen: Kitchen, door: Kind, things: [Thing]) -> List<Bump> {
  claim every bump: Bump {
    result.has(bump)
      == (bump.door == door and things.has(bump.against) and hits(kitchen, door, bump.against))
  }

  things.filter(thing => hits(kitchen, door, thing)).map(against => Bump { door, against })
}
