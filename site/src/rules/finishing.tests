import random
import ../show/director { film_of }
import ./grid { Direction }
import ./helpers { at, beans_on_toast, drafts_from, finished_from }
import ./unit { Side, Unit }

test "Finish lists all that's lacking, and Cook only wants steps and a way to all the floor" {
  beans = beans_on_toast()
  expect is_finished(beans) and beans.puzzle().chefs_paces() == 15
  expect lacking_to_finish(Design.blank()) == [Lack.steps, :title]
  expect lacking_to_finish(Design { ..beans, title: "x".repeat(41) }) == [Lack.title]
  expect lacking_to_finish(beans.with_delivered(:oven)) == [Lack.fitting([:oven])]
  expect lacking_to_cook(Design { ..beans, title: "" }.with_delivered(:oven)).is_empty()
  expect lacking_to_finish(beans.with_fitted(at(:fridge, 1, 3, facing: :east)))
    is [:service(Failure { step: 1, .. })]

  walled = beans.with_wall(Cell { x: 3, y: 1 }, true).with_wall(Cell { x: 3, y: 2 }, true)
  cut_off = Lack.way_to([Cell { x: 4, y: 1 }, Cell { x: 4, y: 2 }])
  expect lacking_to_cook(walled) == [cut_off]
  expect lacking_to_finish(walled) == [cut_off, :fitting([:fridge])]
}

test "a back door beside the doorway is no way round a wall" {
  draft = beans_on_toast().with_delivered(:back_door).with_fitted(at(:back_door, 1, 4))
  expect is_finished(draft) and is_finished(draft.with_wall(Cell { x: 1, y: 3 }, true))
  expect lacking_to_cook(draft.with_wall(Cell { x: 2, y: 3 }, true)) is [:way_to(_)]
}

test "any draft that may be cooked can be filmed, and the wall is only ever blamed alone" (
  seed: u32,
) {
  set_time_limit(120s)
  for draft in drafts_from(seed, 150).filter(it => lacking_to_cook(it).is_empty()) {
    result = cook(draft.kitchen(), draft.steps)
    expect film_of(draft.kitchen(), draft.steps, result).seconds() > 0.0
    if result.failure?.trouble is some(:no_way_to_station(walk) | :out_of_reach(_, walk)) {
      expect not walk.in_the_way.has(:wall) or walk.in_the_way.size == 1
    }
  }
}

test "a finished dinner opens with its fixed units hinged left, and hints lead to a star from anywhere" (
  seed: u32,
) {
  set_time_limit(120s)
  dinner = finished_from(seed)
  puzzle = dinner.puzzle()
  var rng = random.new(seed), kitchen = puzzle.kitchen_with([])
  expect kitchen.units.values()
    == dinner.fitted
      .filter(unit => dinner.fixed.has(unit.kind))
      .map(unit => Unit { ..unit, hinge: :left })

  for kind in puzzle.delivered() {
    corner = kitchen.room.floor[rng.below(kitchen.room.floor.size)]
    kitchen.put(Unit {
      kind,
      corner,
      facing: Direction.all[rng.below(4)],
      hinge: Side.all[rng.below(2)],
    })
  }

  for _ in dinner.kinds {
    if puzzle.next_hint(kitchen) is some(hint) { kitchen = puzzle.with_hint(kitchen, hint) }
  }

  result = cook(kitchen, puzzle.steps)
  expect puzzle.next_hint(kitchen) is none and kitchen == dinner.kitchen()
  expect result.failure is none and result.paces() == puzzle.chefs_paces()
}
