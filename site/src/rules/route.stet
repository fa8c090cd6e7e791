// Finds a way across the floor for the cook, who moves one cell at a time and never diagonally.
import ./grid { Cell }

pub fn are_neighbours(a: Cell, b: Cell) -> Bool {
  // The cook neither jumps nor cuts a corner.
  claim result
    == ((a.x == b.x and (a.y == b.y + 1 or b.y == a.y + 1))
      or (a.y == b.y and (a.x == b.x + 1 or b.x == a.x + 1)))

  (Int(a.x) - b.x).abs() + (Int(a.y) - b.y).abs() == 1
}

// A trail starts at `start`, and each pace takes it to a neighbouring cell that's free.
pub spec fn is_trail(trail: [Cell], start: Cell, free: [Cell]) -> Bool {
  trail.size > 0 and trail[0] == start and every i in 1..trail.size {
    are_neighbours(trail[i - 1], trail[i]) and free.has(trail[i])
  }
}

pub spec fn is_route(trail: [Cell], start: Cell, goals: [Cell], free: [Cell]) -> Bool {
  is_trail(trail, start, free) and goals.has(trail[trail.size - 1])
}

pub spec fn can_reach(start: Cell, goals: [Cell], free: [Cell]) -> Bool {
  any trail: List<Cell> { is_route(trail, start, goals, free) }
}

// The shortest route to any of the goals. It's none only if there's no route at all.
pub fn find_route(start: Cell, goals: [Cell], free: [Cell]) -> List<Cell>? {
  claim if result is some(route) { is_route(route, start, goals, free) }
  claim (result is not none) == can_reach(start, goals, free)

  // trails[i] leads to seen[i], and the cells before `next` have been explored.
  var seen: List<Cell> = [start], trails: List<List<Cell>> = [[start]], next = 0
  while next < seen.size {
    invariant seen.has(start) and 0 <= next <= seen.size and trails.size == seen.size
    invariant every i in 0..seen.size { leads_to(trails[i], start, seen[i], free) }
    invariant every i in 0..next { is_dead_end(seen[i], seen, goals, free) }

    here = copy seen[next]
    if goals.has(here) {
      prove is_route(trails[next], start, goals, free)
      return trails[next]
    }

    for index, cell in free {
      invariant seen.has(start)
        and next < seen.size
        and trails.size == seen.size
        and seen[next] == here
      invariant every i in 0..seen.size { leads_to(trails[i], start, seen[i], free) }
      invariant every i in 0..next { is_dead_end(seen[i], seen, goals, free) }
      invariant every done in free[..index] {
        if are_neighbours(here, done) { seen.has(done) }
      }

      if are_neighbours(here, cell) and not seen.has(cell) {
        trails.push(trails[next] + [cell])
        seen.push(cell)
      }
    }

    next += 1
  }

  prove every trail: List<Cell> { not is_route(trail, start, goals, free) } by {
    stays_among(trail, trail.size - 1, start, seen, goals, free)
  }

  none
}

spec fn leads_to(trail: [Cell], start: Cell, end: Cell, free: [Cell]) -> Bool {
  is_trail(trail, start, free) and trail[trail.size - 1] == end
}

// The cell isn't a goal, and leads nowhere that hasn't been seen.
spec fn is_dead_end(here: Cell, seen: [Cell], goals: [Cell], free: [Cell]) -> Bool {
  not goals.has(here) and every cell in free {
    if are_neighbours(here, cell) { seen.has(cell) }
  }
}

// If every cell that has been seen is a dead end, no trail can leave them.
proof fn stays_among(
  trail: [Cell],
  pace: Int,
  start: Cell,
  seen: [Cell],
  goals: [Cell],
  free: [Cell],
) {
  require seen.has(start) and every cell in seen { is_dead_end(cell, seen, goals, free) }
  claim if is_trail(trail, start, free) and 0 <= pace < trail.size { seen.has(trail[pace]) }

  if pace > 0 { stays_among(trail, pace - 1, start, seen, goals, free) }
}
