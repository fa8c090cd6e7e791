import ../menu { Dish }
import ../picture/layout { cell_at }
import ../rules/dinner { cook }
import ../rules/grid { Direction }
import ../rules/helpers { at, fitted }
import ../rules/unit { Side, Unit }

const plan = """
  #######
  #.....#
  #.....#
  #.....#
  #.....#
  #@#####
  """

// The cook stands at (3, 3) to use it.
const hob = at(:hob, 3, 4, facing: :north)

fn ending(units: [Unit], open: [Kind]) -> Frame {
  kitchen = fitted(plan, units)
  steps = [Step { words: "", station: :hob, open }]
  film_of(kitchen, steps, cook(kitchen, steps)).last()
}

fn is_struck_at(frame: Frame, x: F64, y: F64) -> Bool {
  frame.impact is some(point) and (point - Point { x, y }).length() < 3.0
}

test "a door stops square to its unit when it meets the wall beside it" {
  frame = ending([hob, at(:oven, 1, 1)], [:oven])
  expect (frame.openness(:oven) * 135.0).is_near(90.0, 1.0) and is_struck_at(frame, 60.0, 179.0)
}

test "two doors that face each other stop where their tips meet" {
  frame = ending(
    [
      at(:hob, 5, 4, facing: :north),
      at(:oven, 2, 1),
      at(:fridge, 2, 3, facing: :north, hinge: :right),
    ],
    [:oven, :fridge],
  )
  expect (frame.openness(:oven) * 135.0).is_near(30.0, 2.0)
  expect (frame.openness(:fridge) * 135.0).is_near(30.0, 2.0)
  expect is_struck_at(frame, 172.0, 150.0)
}

test "of several bumps, the first to happen stops every door" {
  frame = ending([hob, at(:oven, 1, 1), at(:drawers, 3, 2)], [:oven, :drawers])
  expect frame.impact?.y == 191.5
  expect frame.openness(:oven).is_near(11.5 / 60.0, 0.01)
}

test "the cook walks up to what's in the way" {
  frame = ending([at(:hob, 1, 1), at(:cat, 1, 2)], [])
  expect cell_at(frame.cook) == Cell { x: 1, y: 3 } and is_struck_at(frame, 90.0, 177.0)
}

type Place = Int where 0 <= it < 60
data Move { unit: Place, cell: Place, facing: Direction, hinge: Side }

// A few moves away from the chef's layout, dinner gets far enough to meet every kind of trouble.
test "any kitchen can be filmed, with the cook on free floor and the right ending" (
  dish: Dish,
  moves: List<Move>,
) {
  puzzle = dish.puzzle()
  var kitchen = puzzle.kitchen_with(puzzle.answer)
  for move in moves[..min(moves.size, 6)] {
    kind = puzzle.answer[move.unit % puzzle.answer.size].kind
    corner = kitchen.room.floor[move.cell % kitchen.room.floor.size]
    kitchen.put(Unit { kind, corner, facing: move.facing, hinge: move.hinge })
  }

  dinner = cook(kitchen, puzzle.steps)
  reel = film_of(kitchen, puzzle.steps, dinner)
  expect reel.last().step == (dinner.failure?.step else puzzle.steps.size)
  expect (reel.last().impact is none) == (dinner.failure is none)
  for moment in 0..=40 {
    cell = cell_at(reel.frame_at(reel.seconds() * F64(moment) / 40.0).cook)
    expect not kitchen.room.is_wall(cell)
      and not kitchen.units.any((_, unit) => unit.occupies(cell))
  }
}

test "the cook fetches from each door in the recipe's order" {
  puzzle = Dish.souffle.puzzle()
  kitchen = puzzle.kitchen_with(puzzle.answer)
  reel = film_of(kitchen, puzzle.steps, cook(kitchen, puzzle.steps))
  var fetched = List<(Int, Kind)>()
  for moment in 0..200 {
    frame = reel.frame_at(reel.seconds() * F64(moment) / 200.0)
    if frame.fetched_from is some(kind) and not fetched.has((frame.step, kind)) {
      fetched.push((frame.step, kind))
    }
  }

  expect fetched == [(0, Kind.fridge), (1, Kind.fridge), (1, Kind.oven)]
}
