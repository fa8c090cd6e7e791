import ../menu { Dish }
import ../picture/layout { cell_at }
import ../rules/dinner { cook, cook_from }
import ../rules/grid { Direction }
import ../rules/helpers { at, fitted, near_misses }
import ../rules/swing { Spot }
import ../rules/thing { door_of }
import ../rules/unit { Side, Unit }

const plan = """
  #######
  #.....#
  #.....#
  #.....#
  #.....#
  #@#####
  """

// The cook stands at (3, 3) to use it.
const hob = at(:hob, 3, 4, facing: :north)

fn filmed(units: [Unit], open: [Kind]) -> Film {
  kitchen = fitted(plan, units)
  steps = [Step { words: "", station: :hob, open }]
  film_of(kitchen, steps, cook(kitchen, steps))
}

fn ending(units: [Unit], open: [Kind]) -> Frame { filmed(units, open).last() }

// The cells that the cook is seen in, in order. It looks twice in each pace.
fn track_of(reel: Film) -> List<Cell> {
  looks = (reel.seconds() / 0.08).ceil().to_int_clamped()
  var track = List.filled_by(looks + 1, i => cell_at(reel.frame_at(F64(i) * 0.08).cook))
  track.dedup()
  track
}

fn is_struck_at(frame: Frame, x: F64, y: F64) -> Bool {
  frame.impact is some(point) and (point - Point { x, y }).length() < 3.0
}

test "a door stops square to its unit when it meets the wall beside it" {
  frame = ending([hob, at(:oven, 1, 1)], [:oven])
  expect (frame.openness(:oven) * 135.0).is_near(90.0, 1.0) and is_struck_at(frame, 60.0, 179.0)
}

test "two doors that face each other stop where their tips meet" {
  frame = ending(
    [
      at(:hob, 5, 4, facing: :north),
      at(:oven, 2, 1),
      at(:fridge, 2, 3, facing: :north, hinge: :right),
    ],
    [:oven, :fridge],
  )
  expect (frame.openness(:oven) * 135.0).is_near(30.0, 2.0)
  expect (frame.openness(:fridge) * 135.0).is_near(30.0, 2.0)
  expect is_struck_at(frame, 172.0, 150.0)
}

test "of several bumps, the first to happen stops every door" {
  frame = ending([hob, at(:oven, 1, 1), at(:drawers, 3, 2)], [:oven, :drawers])
  expect frame.impact?.y == 191.5
  expect frame.openness(:oven).is_near(11.5 / 60.0, 0.01)
}

test "the cook walks up to what's in the way" {
  frame = ending([at(:hob, 1, 1), at(:cat, 1, 2)], [])
  expect cell_at(frame.cook) == Cell { x: 1, y: 3 } and is_struck_at(frame, 90.0, 177.0)
}

test "the cook sets off for a door that's out of reach, and walks up to what's in the way" {
  reel = filmed(
    [
      at(:hob, 1, 1),
      at(:drawers, 3, 1),
      at(:sink, 3, 3, facing: :west),
      at(:fridge, 5, 4, facing: :north, hinge: :right),
    ],
    [:fridge, :drawers],
  )
  expect track_of(reel).map(cell => (cell.x, cell.y)) == [(1, 5), (1, 4), (1, 3), (1, 2), (2, 2)]
  expect is_struck_at(reel.last(), 183.0, 150.0) and reel.last().activity == :dazed
  expect reel.last().openness(:fridge) == 1.0 and reel.last().openness(:drawers) == 1.0
}

// The drawer slides into the niche at (4, 2), so there's only wall at its end and its sides.
const niche = """
  #######
  #.....#
  #..#.##
  #...###
  #@#####
  """

test "the cook walks up to a wall that they'd have to reach from, or stays put if they can't" {
  cases: List<(List<Unit>, List<(Int, Int)>, (Int, Int))> = [
    ([], [(2, 2)], (3, 2)),
    ([at(:cat, 2, 2)], [(1, 3), (2, 3), (3, 3)], (3, 2)),
    ([at(:cat, 2, 2), at(:oven, 3, 3)], [], (4, 3)),
    ([at(:cat, 2, 2), at(:oven, 2, 3)], [], (4, 3)),
  ]
  (blockers, track, wall) = each(cases)
  kitchen = fitted(niche, [at(:hob, 1, 1), at(:drawers, 4, 1)] + blockers)
  steps = [Step { words: "", station: :hob, open: [:drawers] }]
  dinner = cook(kitchen, steps)
  expect dinner.failure?.trouble.things() == [Thing.wall]

  // The first three cells lead from the doorway to the hob.
  reel = film_of(kitchen, steps, dinner)
  expect track_of(reel)[3..] == track.map(((x, y)) => Cell { x, y })
  expect reel.last().impact.map(cell_at) == Cell { x: wall.0, y: wall.1 }
}

// The cook sets off unless there's nowhere to stand, or no way up to a wall that's blamed.
fn blocked_walk(dinner: Dinner) -> Walk? {
  match try dinner.failure?.trouble {
    :no_way_to_station(blocked) if blocked.in_the_way != [Thing.wall] => blocked
    :out_of_reach(_, blocked) if blocked.route.size > 1 => blocked
    else => none
  }
}

fn is_on_any(kitchen: Kitchen, things: [Thing], cell: Cell) -> Bool {
  things.any(thing => thing.is_on(kitchen, cell))
}

// The cells that the rules send the cook through, as far as the first that's blocked.
fn planned_track(kitchen: Kitchen, dinner: Dinner) -> List<Cell> {
  var track = List<Cell>()
  for scene in dinner.scenes {
    track.extend(scene.approach)
    for errand in scene.errands { track.extend(errand + errand.reversed()) }
  }

  if blocked_walk(dinner) is some(blocked) {
    for cell in blocked.route[1..] {
      if is_on_any(kitchen, blocked.in_the_way, cell) { break }
      track.push(cell)
    }
  }

  track.dedup()
  track
}

test "the film of each near miss follows the cook's route, and ends on something that's blamed" {
  puzzle = each(Dish.all).puzzle()
  for kitchen in near_misses(puzzle) {
    dinner = cook(kitchen, puzzle.steps)
    reel = film_of(kitchen, puzzle.steps, dinner)
    expect track_of(reel) == planned_track(kitchen, dinner)

    last = reel.last()
    failure = dinner.failure else continue
    expect last.step == failure.step and (last.impact is none) == (failure.trouble is :unfitted(_))
    impact = last.impact else continue
    if failure.trouble is :bumped(bumps) {
      expect bumps.any(bump => is_touching(kitchen, bump, impact))
    } else if blocked_walk(dinner) is some(blocked) {
      expect is_on_any(kitchen, blocked.in_the_way, cell_at(impact))
      expect (impact - last.cook).length() < 35.0
    } else if failure.trouble is :out_of_reach(kind, blocked) {
      expect blocked.in_the_way == [Thing.wall] and kitchen.room.is_wall(cell_at(impact))
      expect door_of(kitchen, kind) is some(door) and door.reaching_cells().has(cell_at(impact))
    }
  }
}

test "carrying on in a near miss shows the rest of the whole film, and nothing that comes before" {
  puzzle = each(Dish.all).puzzle()
  for kitchen in near_misses(puzzle) {
    whole = film_of(kitchen, puzzle.steps, cook(kitchen, puzzle.steps))
    for asked in 1..puzzle.steps.size {
      (dinner, first) = cook_from(kitchen, puzzle.steps, asked)
      rest = film_of(kitchen, puzzle.steps, dinner, from: first)
      opening = rest.frame_at(0.0)
      expect opening.step == min(asked, whole.last().step) and rest.last() == whole.last()
      expect Kind.all.all(kind => opening.openness(kind) == 0.0)

      skipped = whole.seconds() - rest.seconds()
      expect whole.frame_at(skipped - 0.01).step == max(opening.step - 1, 0)
      for moment in 0..8 {
        time = 0.001 + rest.seconds() * F64(moment) / 8.0
        (shown, expected) = (rest.frame_at(time), whole.frame_at(skipped + time))
        expect shown.step == expected.step and (shown.cook - expected.cook).length() < 0.01
        expect shown.heading.is_near(expected.heading, 0.01)
      }
    }
  }
}

fn is_touching(kitchen: Kitchen, bump: Bump, point: Point) -> Bool {
  spot = Spot { x: point.x.floor().to_int_clamped(), y: point.y.floor().to_int_clamped() }
  door_of(kitchen, bump.door) is some(door) and door.covers(spot) and match bump.against {
    :door(kind) => door_of(kitchen, kind) is some(other) and other.covers(spot)
    else => bump.against.is_on(kitchen, cell_at(point))
  }
}

type Place = Int where 0 <= it < 60
data Move { unit: Place, cell: Place, facing: Direction, hinge: Side }

// A few moves away from the chef's layout, dinner gets far enough to meet every kind of trouble.
test "any kitchen can be filmed, with the cook on free floor and the right ending" (
  dish: Dish,
  moves: List<Move>,
) {
  puzzle = dish.puzzle()
  var kitchen = puzzle.kitchen_with(puzzle.answer)
  for move in moves[..min(moves.size, 6)] {
    kind = puzzle.answer[move.unit % puzzle.answer.size].kind
    corner = kitchen.room.floor[move.cell % kitchen.room.floor.size]
    kitchen.put(Unit { kind, corner, facing: move.facing, hinge: move.hinge })
  }

  dinner = cook(kitchen, puzzle.steps)
  reel = film_of(kitchen, puzzle.steps, dinner)
  expect reel.last().step == (dinner.failure?.step else puzzle.steps.size)
  expect (reel.last().impact is none) == (dinner.failure is none)
  for moment in 0..=40 {
    cell = cell_at(reel.frame_at(reel.seconds() * F64(moment) / 40.0).cook)
    expect not kitchen.room.is_wall(cell)
      and not kitchen.units.any((_, unit) => unit.occupies(cell))
  }
}

test "the cook fetches from each door in the recipe's order" {
  puzzle = Dish.souffle.puzzle()
  kitchen = puzzle.kitchen_with(puzzle.answer)
  reel = film_of(kitchen, puzzle.steps, cook(kitchen, puzzle.steps))
  var fetched = List<(Int, Kind)>()
  for moment in 0..200 {
    frame = reel.frame_at(reel.seconds() * F64(moment) / 200.0)
    if frame.fetched_from is some(kind) and not fetched.has((frame.step, kind)) {
      fetched.push((frame.step, kind))
    }
  }

  expect fetched == [(0, Kind.fridge), (1, Kind.fridge), (1, Kind.oven)]
}
