// The things that can be in the way, of the cook or of a door.
import ./grid { Cell }
import ./kitchen { Kitchen }
import ./route { can_reach, find_route, is_route }
import ./swing { Swing, swing_of }
import ./unit { Kind }

// As a thing, a door is one that's open.
pub type Thing = wall | cook(Cell) | unit(Kind) | door(Kind)

// It's none if the unit isn't fitted, or has no door.
pub fn door_of(kitchen: Kitchen, kind: Kind) -> Swing? { swing_of(try kitchen.units.get(kind)) }

pub fn Thing.is_on(self, kitchen: Kitchen, cell: Cell) -> Bool {
  match self {
    :wall => kitchen.room.is_wall(cell)
    :cook(place) => cell == place
    :unit(kind) => kitchen.units.get(kind) is some(unit) and unit.occupies(cell)
    :door(kind) => door_of(kitchen, kind) is some(swing) and swing.resting_cells().has(cell)
  }
}

// All that's solid while these doors are open, with the hardest to move first.
pub fn solid_things(open: [Kind]) -> List<Thing> {
  claim every thing: Thing {
    result.has(thing) == match thing {
      :wall | :unit(_) => true
      :door(kind) => open.has(kind)
      :cook(_) => false
    }
  }

  [Thing.wall]
    + Kind.all.reversed().map(kind => Thing.unit(kind))
    + open.map(kind => Thing.door(kind))
}

pub fn free_cells(kitchen: Kitchen, solid: [Thing]) -> List<Cell> {
  claim every cell: Cell {
    result.has(cell)
      == (kitchen.room.cells().has(cell)
        and every thing in solid { not thing.is_on(kitchen, cell) })
  }

  kitchen.room.cells().filter(cell => not solid.any(thing => thing.is_on(kitchen, cell)))
}

// The route that the cook means to take. If anything is in the way, they don't get to its end.
pub data Walk { route: List<Cell>, in_the_way: List<Thing> }

pub fn Thing.is_across(self, kitchen: Kitchen, route: [Cell]) -> Bool {
  claim result == any i in 1..route.size { @is_on(kitchen, route[i]) }

  for i in 1..route.size {
    if @is_on(kitchen, route[i]) { return true }
  }

  false
}

pub fn walk(kitchen: Kitchen, solid: [Thing], start: Cell, goals: [Cell]) -> Walk {
  claim result.in_the_way.is_empty() == can_reach(start, goals, free_cells(kitchen, solid))
  claim is_route(result.route, start, goals, kitchen.room.cells())

  // The things that are named are all of those that the route runs into, and no others.
  claim every thing: Thing {
    result.in_the_way.has(thing) == (solid.has(thing) and thing.is_across(kitchen, result.route))
  }

  free = free_cells(kitchen, solid)
  if find_route(start, goals, free) is some(route) {
    prove every thing in solid { not thing.is_across(kitchen, route) }
    return Walk { route, in_the_way: [] }
  }

  route = least_blocked_route(kitchen, solid, start, goals)
  prove not is_route(route, start, goals, free)
  prove any i in 1..route.size { not free.has(route[i]) }
  Walk { route, in_the_way: solid.filter(thing => thing.is_across(kitchen, route)) }
}

// Goes round each thing in turn if that's still possible, and so goes through only those that
// would have to move.
fn least_blocked_route(kitchen: Kitchen, solid: [Thing], start: Cell, goals: [Cell]) -> List<Cell> {
  claim is_route(result, start, goals, kitchen.room.cells())

  var route = find_route(start, goals, kitchen.room.cells()) else panic("the goal is off the plan")
  var avoided = List<Thing>()
  for thing in solid {
    if find_route(start, goals, free_cells(kitchen, copy avoided + [thing])) is some(way_round) {
      avoided.push(thing)
      route = way_round
    }
  }

  route
}

pub data Bump { door: Kind, against: Thing }

pub fn hits(kitchen: Kitchen, door: Kind, thing: Thing) -> Bool {
  swing = door_of(kitchen, door) else return false
  match thing {
    :door(kind) => kind != door and door_of(kitchen, kind) is some(other) and swing.crosses(other)
    else => swing.swept_cells().any(cell => thing.is_on(kitchen, cell))
  }
}

// What these doors hit if they all open together. Two that clash are each listed against the other.
pub fn bumps(kitchen: Kitchen, open: [Kind], cook: Cell) -> List<Bump> {
  claim every bump: Bump {
    result.has(bump)
      == (open.has(bump.door)
        and (solid_things(open).has(bump.against) or bump.against == :cook(cook))
        and hits(kitchen, bump.door, bump.against))
  }

  // Two doors clash only if both have to be open.
  claim every bump in result {
    if bump.against is :door(other) { open.has(bump.door) and open.has(other) }
  }

  things = solid_things(open) + [Thing.cook(cook)]
  var found = List<Bump>()
  for index, door in open {
    invariant every bump: Bump {
      found.has(bump)
        == (open[..index].has(bump.door)
          and things.has(bump.against)
          and hits(kitchen, bump.door, bump.against))
    }

    found.extend(bumps_of(kitchen, door, things))
  }

  found
}

fn bumps_of(kitchen: Kitchen, door: Kind, things: [Thing]) -> List<Bump> {
  claim every bump: Bump {
    result.has(bump)
      == (bump.door == door and things.has(bump.against) and hits(kitchen, door, bump.against))
  }

  things.filter(thing => hits(kitchen, door, thing)).map(against => Bump { door, against })
}
