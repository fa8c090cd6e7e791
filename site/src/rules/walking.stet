// The cook's walks, and which things are blamed when there's no way through.
import ./grid { Cell }
import ./kitchen { Kitchen }
import ./route { are_neighbours, can_reach, find_route, is_route }
import ./swing { swing_of }
import ./thing { Thing, solid_things }
import ./unit { Kind }

pub fn free_cells(kitchen: Kitchen, solid: [Thing]) -> List<Cell> {
  claim every cell: Cell {
    result.has(cell)
      == (kitchen.room.cells().has(cell)
        and every thing in solid { not thing.is_on(kitchen, cell) })
  }

  kitchen.room.cells().filter(cell => not solid.any(thing => thing.is_on(kitchen, cell)))
}

// The claims on walks share `is_on` with the code, so this says without it that the cook may go
// anywhere on the floor or in the doorway where there's no unit and no open door.
pub proof fn nothing_else_bars_the_cook(kitchen: Kitchen, open: [Kind], thing: Thing, cell: Cell) {
  claim if solid_things(open).has(thing) and thing.is_on(kitchen, cell) returns true {
    not (kitchen.room.floor.has(cell) or cell == kitchen.room.doorway)
      or (thing is :unit(kind) and kitchen.units.get(kind) is some(unit) and unit.occupies(cell))
      or (thing is :door(kind) and open.has(kind) and is_door_across(kitchen, kind, cell))
  }
}

spec fn is_door_across(kitchen: Kitchen, kind: Kind, cell: Cell) -> Bool {
  kitchen.units.get(kind) is some(unit)
    and swing_of(unit) is some(swing)
    and swing.resting_cells().has(cell)
}

// The route that the cook means to take. If anything is in the way, they don't get to its end.
// It's just the start if there's only wall to stand on, and they can't even get up to that.
pub data Walk { route: List<Cell>, in_the_way: List<Thing> }

// The route leads from the start to a goal. It has no jumps, and doesn't pass through a wall, a
// unit or an open door.
pub spec fn is_safe_walk(
  kitchen: Kitchen,
  open: [Kind],
  start: Cell,
  goals: [Cell],
  route: [Cell],
) -> Bool {
  opaque

  route.size > 0
    and route[0] == start
    and goals.has(route[route.size - 1])
    and every i in 1..route.size {
      are_neighbours(route[i - 1], route[i])
        and not kitchen.room.is_wall(route[i])
        and (every _, unit in kitchen.units { not unit.occupies(route[i]) })
        and every kind in open { not is_door_across(kitchen, kind, route[i]) }
    }
}

spec fn misses(kitchen: Kitchen, route: [Cell], thing: Thing) -> Bool {
  every i in 1..route.size { not thing.is_on(kitchen, route[i]) }
}

// No other route runs into only some of the fixed things that this one does, or into the same ones
// and fewer things in all.
spec fn meets_fewest(
  kitchen: Kitchen,
  solid: [Thing],
  start: Cell,
  goals: [Cell],
  route: [Cell],
) -> Bool {
  opaque

  every other: List<Cell> {
    if is_route(other, start, goals, kitchen.room.cells())
        and meets_no_more_fixed(kitchen, solid, other, route) {
      meets_no_more_fixed(kitchen, solid, route, other)
        and count_met(kitchen, solid, route) <= count_met(kitchen, solid, other)
    }
  }
}

spec fn meets_no_more_fixed(
  kitchen: Kitchen,
  solid: [Thing],
  route: [Cell],
  other: [Cell],
) -> Bool {
  every thing in solid {
    if thing.is_fixed(kitchen) and misses(kitchen, other, thing) { misses(kitchen, route, thing) }
  }
}

spec fn count_met(kitchen: Kitchen, things: [Thing], route: [Cell]) -> Int {
  things.count(thing => not misses(kitchen, route, thing))
}

spec fn are_all_wall(kitchen: Kitchen, cells: [Cell]) -> Bool {
  every cell in cells { kitchen.room.is_wall(cell) }
}

pub fn walk(kitchen: Kitchen, open: [Kind], start: Cell, goals: [Cell]) -> Walk {
  spec solid = solid_things(open)
  claim if result.in_the_way.is_empty() { is_safe_walk(kitchen, open, start, goals, result.route) }
  claim result.in_the_way.is_empty() == can_reach(start, goals, free_cells(kitchen, solid))

  // Moving a unit is no help if there's only wall to stand on.
  claim if are_all_wall(kitchen, goals) {
    every thing in result.in_the_way { thing == :wall }
  }

  // The cook then stays put, or has a clear way up to that wall.
  claim if are_all_wall(kitchen, goals) {
    result.route == [start]
      or (is_route(result.route, start, goals, kitchen.room.cells())
        and every cell in result.route[1..] {
          goals.has(cell) or free_cells(kitchen, solid).has(cell)
        })
  }

  // The things that are named are all of those that the route runs into, and no others.
  claim if not are_all_wall(kitchen, goals) {
    is_route(result.route, start, goals, kitchen.room.cells()) and every thing: Thing {
      result.in_the_way.has(thing) == (solid.has(thing) and thing.is_across(kitchen, result.route))
    }
  }

  // No fewer things would clear a way, except by moving the wall or a fixed unit. So nothing is
  // named that the cook could have walked round, even with the others moved away.
  claim are_all_wall(kitchen, goals) or meets_fewest(kitchen, solid, start, goals, result.route)

  things = solid_things(open)
  free = free_cells(kitchen, things)
  if find_route(start, goals, free) is some(route) {
    prove every thing in solid { not thing.is_across(kitchen, route) }
    proof free_route_is_safe(kitchen, open, start, goals, route)
    proof clear_route_meets_fewest(kitchen, solid, start, goals, route)
    return Walk { route, in_the_way: [] }
  }

  if goals.all(goal => kitchen.room.is_wall(goal)) {
    passable = kitchen.room.cells().filter(cell => free.has(cell) or goals.has(cell))
    return Walk { route: find_route(start, goals, passable) else [start], in_the_way: [:wall] }
  }

  route = least_blocked_route(kitchen, things, start, goals)
  prove not is_route(route, start, goals, free)
  prove any i in 1..route.size { not free.has(route[i]) }
  Walk { route, in_the_way: things.filter(thing => thing.is_across(kitchen, route)) }
}

proof fn free_route_is_safe(
  kitchen: Kitchen,
  open: [Kind],
  start: Cell,
  goals: [Cell],
  route: [Cell],
) {
  spec solid = solid_things(open)
  spec free = free_cells(kitchen, solid)

  require is_route(route, start, goals, free)

  claim is_safe_walk(kitchen, open, start, goals, route)

  prove solid.has(:wall) and every kind: Kind { solid.has(:unit(kind)) }
  prove every kind in open { solid.has(:door(kind)) }
  prove every cell in free { not Thing.wall.is_on(kitchen, cell) }
  prove every cell in free {
    every kind: Kind { not Thing.unit(kind).is_on(kitchen, cell) }
  }

  prove every cell in free {
    every kind in open { not Thing.door(kind).is_on(kitchen, cell) }
  }

  prove every cell in free {
    not kitchen.room.is_wall(cell) and every _, unit in kitchen.units { not unit.occupies(cell) }
  }
}

proof fn clear_route_meets_fewest(
  kitchen: Kitchen,
  solid: [Thing],
  start: Cell,
  goals: [Cell],
  route: [Cell],
) {
  require avoids(kitchen, route, solid)

  claim meets_fewest(kitchen, solid, start, goals, route)

  prove count_met(kitchen, solid, route) == 0
}

// Keeps clear of the wall and the fixed units if it can, and then goes through as little as it can.
fn least_blocked_route(kitchen: Kitchen, solid: [Thing], start: Cell, goals: [Cell]) -> List<Cell> {
  claim is_route(result, start, goals, kitchen.room.cells())
  claim meets_fewest(kitchen, solid, start, goals, result)

  spared = fixed_things_to_spare(kitchen, solid, start, goals)
  free = free_cells(kitchen, spared)
  for allowance in 0..=solid.size {
    invariant every other: List<Cell> {
      if is_route(other, start, goals, free) { count_met(kitchen, solid, other) >= allowance }
    }

    if route_through(kitchen, solid, allowance, start, goals, free) is some(route) {
      prove avoids(kitchen, route, spared)
      prove every other: List<Cell> {
        if is_route(other, start, goals, kitchen.room.cells())
            and meets_no_more_fixed(kitchen, solid, other, route) {
          avoids(kitchen, other, spared) and is_route(other, start, goals, free)
        }
      }

      return route
    }
  }

  panic("the goal is off the plan")
}

// Goes round the wall and then each fixed unit in turn, if that's still possible.
fn fixed_things_to_spare(
  kitchen: Kitchen,
  solid: [Thing],
  start: Cell,
  goals: [Cell],
) -> List<Thing> {
  claim every thing in result { solid.has(thing) and thing.is_fixed(kitchen) }
  claim every thing in solid {
    if thing.is_fixed(kitchen) {
      result.has(thing) or is_unavoidable(kitchen, thing, start, goals, result)
    }
  }

  var spared = List<Thing>()
  for index, thing in solid {
    invariant every done in solid[..index] {
      if done.is_fixed(kitchen) {
        spared.has(done) or is_unavoidable(kitchen, done, start, goals, spared)
      }
    }

    if not thing.is_fixed(kitchen) { continue }
    if has_way_round(kitchen, copy spared + [thing], start, goals) { spared.push(thing) }
  }

  spared
}

// Whether some route keeps clear of these things, though it may go through any others.
fn has_way_round(kitchen: Kitchen, things: [Thing], start: Cell, goals: [Cell]) -> Bool {
  claim result == any route: List<Cell> {
    is_route(route, start, goals, kitchen.room.cells()) and avoids(kitchen, route, things)
  }

  find_route(start, goals, free_cells(kitchen, things)) is not none
}

// A route among the free cells that runs into no more than `allowance` of the things. Given the
// choice, it spares those that are listed first.
fn route_through(
  kitchen: Kitchen,
  things: [Thing],
  allowance: Size,
  start: Cell,
  goals: [Cell],
  free: [Cell],
) -> List<Cell>? {
  claim if result is some(route) {
    is_route(route, start, goals, free) and count_met(kitchen, things, route) <= allowance
  }

  claim if result is none {
    every route: List<Cell> {
      if is_route(route, start, goals, free) { count_met(kitchen, things, route) > allowance }
    }
  }

  if needs_more_than(kitchen, things, allowance, start, goals, free) { return none }
  thing = things.first() else return find_route(start, goals, free)
  clear = free.filter(cell => not thing.is_on(kitchen, cell))
  if route_through(kitchen, things[1..], allowance, start, goals, clear) is some(way_round) {
    return way_round
  }

  if allowance == 0 or not free.any(cell => thing.is_on(kitchen, cell)) { return none }
  route_through(kitchen, things[1..], allowance - 1, start, goals, free)
}

// Whether every route among the free cells runs into more than `allowance` of the things. It only
// weighs those that a route has met, which keeps a crowded kitchen from having every choice tried.
fn needs_more_than(
  kitchen: Kitchen,
  things: [Thing],
  allowance: Size,
  start: Cell,
  goals: [Cell],
  free: [Cell],
) -> Bool {
  claim if result {
    every route: List<Cell> {
      if is_route(route, start, goals, free) { count_met(kitchen, things, route) > allowance }
    }
  }

  shortest = find_route(start, goals, free) else return true
  met = things.filter(it => it.is_across(kitchen, shortest))
  if met.size <= allowance { return false }

  // Any route either goes round this thing, or spends one of its allowance on it.
  thing = met[0]
  others = things.filter(it => it != thing)
  clear = free.filter(cell => not thing.is_on(kitchen, cell))
  needs_more_than(kitchen, others, allowance, start, goals, clear)
    and (allowance == 0 or needs_more_than(kitchen, others, allowance - 1, start, goals, free))
}

spec fn avoids(kitchen: Kitchen, route: [Cell], things: [Thing]) -> Bool {
  every thing in things { misses(kitchen, route, thing) }
}

// Every route that keeps clear of what's avoided runs into the thing.
spec fn is_unavoidable(
  kitchen: Kitchen,
  thing: Thing,
  start: Cell,
  goals: [Cell],
  avoided: [Thing],
) -> Bool {
  every route: List<Cell> {
    if is_route(route, start, goals, kitchen.room.cells()) and avoids(kitchen, route, avoided) {
      not misses(kitchen, route, thing)
    }
  }
}
