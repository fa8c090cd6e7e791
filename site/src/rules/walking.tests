import random
import ../menu { Dish }
import ./dinner { cook }
import ./grid { Direction }
import ./helpers { at, fitted, galley, galley_doorway, near_misses }
import ./puzzle { Puzzle }
import ./scene { Step }
import ./thing { door_of }
import ./unit { Side, Unit }

fn in_the_way(kitchen: Kitchen, open: [Kind], x: Int, y: Int) -> List<Thing> {
  walk(kitchen, open, galley_doorway, [Cell { x, y }]).in_the_way
}

test "a thing that the cook can walk round isn't in the way" {
  expect in_the_way(fitted(galley, [at(:hob, 2, 3), at(:cat, 2, 2)]), [], 4, 3).is_empty()
}

test "an open door closes a gap that's free while it's shut" {
  kitchen = fitted(galley, [at(:hob, 2, 3), at(:oven, 3, 1), at(:cat, 2, 1)])
  expect in_the_way(kitchen, [], 4, 3).is_empty()
  expect in_the_way(kitchen, [:oven], 4, 3) == [Thing.door(:oven)]
}

test "only the things that would have to move are named" {
  kitchen = fitted(galley, [at(:fridge, 1, 3), at(:oven, 4, 1), at(:hob, 2, 2)])
  expect in_the_way(kitchen, [], 4, 1) == [Thing.unit(:oven), Thing.unit(:fridge)]
  expect in_the_way(fitted(galley, []), [], 0, 2) == [Thing.wall]
}

test "a fixed unit is spared though two others have to move, and is named if nothing else will do" {
  units = [at(:fridge, 2, 3), at(:hob, 1, 2), at(:oven, 2, 2), at(:cupboard, 2, 1)]
  expect in_the_way(fitted(galley, units), [], 4, 3) == [Thing.unit(:fridge)]
  expect in_the_way(fitted(galley, units, fixed: [:fridge]), [], 4, 3)
    == [Thing.unit(:hob), Thing.unit(:oven)]
  expect in_the_way(fitted(galley, units, fixed: [:fridge, :hob]), [], 4, 3)
    == [Thing.unit(:fridge)]
}

// A blocked walk as a player sees it. `things` has the units and then the open doors.
data Blockage { kitchen: Kitchen, things: List<Thing>, start: Cell, goals: List<Cell> }

// Floods the floor from the start, with these things taken away.
fn Blockage.is_cleared_by(self, gone: [Thing]) -> Bool {
  var reached: List<Cell> = [@start], next = 0
  while next < reached.size {
    for direction in Direction.all {
      cell = reached[next].moved(direction)
      if reached.has(cell) or @kitchen.room.is_wall(cell) { continue }
      if @things.all(it => gone.has(it) or not it.is_on(@kitchen, cell)) { reached.push(cell) }
    }

    next += 1
  }

  @goals.any(goal => reached.has(goal))
}

// Takes everything away, and puts back each in turn that leaves a way clear.
fn Blockage.left_after_sparing(self, order: [Thing]) -> List<Thing> {
  var gone = copy @things
  for thing in order {
    others = gone.filter(it => it != thing)
    if @is_cleared_by(others) { gone = others }
  }

  gone
}

fn choices_of(things: [Thing], count: Int) -> List<List<Thing>> {
  if count == 0 { return [[]] }
  first = things.first() else return []
  choices_of(things[1..], count) + choices_of(things[1..], count - 1).map(rest => [first] + rest)
}

fn expect_fair_blame(puzzle: Puzzle, kitchen: Kitchen) {
  failure = cook(kitchen, puzzle.steps).failure else return
  step = puzzle.steps[failure.step]
  var things =
    Kind.all.reversed().filter(kind => kitchen.units.has(kind)).map(kind => Thing.unit(kind))
  (blocked, goals) = match failure.trouble {
    :no_way_to_station(it) => (it, List.filled(1, kitchen.units[step.station].front()))
    :out_of_reach(kind, it) => {
      things.extend(step.open.map(door => Thing.door(door)))
      (it, door_of(kitchen, kind)?.reaching_cells() else [])
    }
    else => return
  }

  named = blocked.in_the_way
  if goals.all(goal => kitchen.room.is_wall(goal)) {
    expect named == [Thing.wall]
    return
  }

  blockage = Blockage { kitchen, things, start: blocked.route[0], goals }
  expect named.all(thing => things.has(thing)) and blockage.is_cleared_by(named)

  fixed = things.filter(thing => thing is :unit(kind) and puzzle.fixed.has(kind))
  unspared = blockage.left_after_sparing(fixed)
  expect fixed.all(thing => named.has(thing) == unspared.has(thing))
  expect not choices_of(unspared, named.size - 1).any(fewer => blockage.is_cleared_by(fewer))

  // Where it names no more, sparing each thing in turn settles which ones.
  in_turn = blockage.left_after_sparing(things)
  if in_turn.size == named.size { expect named == in_turn }
}

test "in each near miss, taking away what's named clears a way, and taking fewer things doesn't" {
  puzzle = each(Dish.all).puzzle()
  for kitchen in near_misses(puzzle) { expect_fair_blame(puzzle, kitchen) }
}

test "the same goes for kitchens whose units are strewn anywhere" (dish: Dish, seed: u32) {
  puzzle = dish.puzzle()
  var rng = random.new(seed), kitchen = puzzle.kitchen_with(puzzle.answer)
  for _ in 0..20 {
    kitchen.put(Unit {
      kind: puzzle.delivered()[rng.below(puzzle.delivered().size)],
      corner: kitchen.room.floor[rng.below(kitchen.room.floor.size)],
      facing: Direction.all[rng.below(4)],
      hinge: Side.all[rng.below(2)],
    })

    expect_fair_blame(puzzle, kitchen)
  }
}

// A search of the largest rooms found this, as one with a great deal in the way.
const maze = Puzzle {
  plan: """
    #########
    ###...#.#
    #.##....#
    #..#.#.##
    #....#..#
    #######.#
    ##...#..#
    #.......#
    #@#######
    """,
  steps: [Step { words: "", station: :hob, open: [:oven, :cupboard, :larder] }],
  answer: [
    at(:fridge, 4, 3, facing: :west),
    at(:oven, 3, 4, facing: :east),
    at(:cupboard, 2, 7, facing: :east, hinge: :right),
    at(:freezer, 4, 7, facing: :west),
    at(:larder, 7, 5, facing: :east),
    at(:drawers, 6, 2, facing: :west),
    at(:dishwasher, 4, 2, facing: :east),
    at(:worktop, 1, 7, facing: :east),
    at(:hob, 1, 3, facing: :north),
    at(:sink, 6, 6, facing: :east),
    at(:cat, 7, 4),
  ],
}

test "in a maze that every unit blocks, every unit is named" {
  kitchen = fitted(maze.plan, maze.answer)
  expect cook(kitchen, maze.steps).failure?.trouble.things().size == 11
  expect_fair_blame(maze, kitchen)
}
