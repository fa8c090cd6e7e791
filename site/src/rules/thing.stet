// The things that can be in the way, of the cook or of a door.
import ./grid { Cell }
import ./kitchen { Kitchen }
import ./swing { Swing, swing_of }
import ./unit { Kind }

// As a thing, a door is one that's open.
pub type Thing = wall | cook(Cell) | unit(Kind) | door(Kind)

// It's none if the unit isn't fitted, or has no door.
pub fn door_of(kitchen: Kitchen, kind: Kind) -> Swing? { swing_of(try kitchen.units.get(kind)) }

pub fn Thing.is_on(self, kitchen: Kitchen, cell: Cell) -> Bool {
  match self {
    :wall => kitchen.room.is_wall(cell)
    :cook(place) => cell == place
    :unit(kind) => kitchen.units.get(kind) is some(unit) and unit.occupies(cell)
    :door(kind) => door_of(kitchen, kind) is some(swing) and swing.resting_cells().has(cell)
  }
}

pub fn Thing.is_across(self, kitchen: Kitchen, route: [Cell]) -> Bool {
  claim result == any i in 1..route.size { @is_on(kitchen, route[i]) }

  for i in 1..route.size {
    if @is_on(kitchen, route[i]) { return true }
  }

  false
}

// A fixed unit's door doesn't count, since it can be hung on the other side.
pub fn Thing.is_fixed(self, kitchen: Kitchen) -> Bool {
  self == :wall or (self is :unit(kind) and kitchen.fixed.has(kind))
}

// All that's solid while these doors are open, with the hardest to move first.
pub fn solid_things(open: [Kind]) -> List<Thing> {
  claim every thing: Thing {
    result.has(thing) == match thing {
      :wall | :unit(_) => true
      :door(kind) => open.has(kind)
      :cook(_) => false
    }
  }

  [Thing.wall]
    + Kind.all.reversed().map(kind => Thing.unit(kind))
    + open.map(kind => Thing.door(kind))
}
