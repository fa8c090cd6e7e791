import ../menu { Dish }
import ./helpers { at, beans_on_toast, drafts_from }

fn copy_of(dish: Dish) -> Design {
  puzzle = dish.puzzle()
  Design.of(dish.title, puzzle, puzzle.kitchen_with(puzzle.answer))
}

test "a copy of each of the ten is sound, and has the same room and units" {
  for dish in Dish.all {
    (design, chefs) = (copy_of(dish), dish.puzzle().kitchen_with(dish.puzzle().answer))
    expect design.is_sound() and Set.of(design.fixed) == Set.of(chefs.fixed)
    expect design.kitchen().room == chefs.room and design.kitchen().units == chefs.units
  }
}

test "a unit that loses any of its floor goes back to the delivery, and is no longer fixed" {
  walled = copy_of(:feast).with_wall(Cell { x: 3, y: 5 }, true).with_wall(Cell { x: 2, y: 1 }, true)
  expect walled.kinds == copy_of(:feast).kinds and walled.fixed == [Kind.back_door]
  expect walled.fitted == copy_of(:feast).fitted.filter(unit => unit.kind is not :sink | :cat)

  narrow = copy_of(:feast).resized(5, 5)
  expect narrow.fitted == copy_of(:feast).fitted.filter(unit => unit.kind != :oven)
}

test "resizing is refused if the doorway or the back door would have no place" {
  expect copy_of(:alaska).resized(3, 4) fails Refusal.no_place_for_doorway
  expect copy_of(:feast).resized(4, 5) fails Refusal.no_place_for_back_door
}

test "the back door moves with its wall, and sends back a unit whose cell it takes" {
  deep = beans_on_toast()
    .resized(4, 4)
    .with_delivered(:back_door)
    .with_fitted(at(:back_door, 1, 5, hinge: :right))
    .with_fitted(at(:fridge, 1, 4))
  units = deep.resized(4, 3).kitchen().units
  expect units.get(:back_door) == at(:back_door, 1, 4, facing: :north, hinge: :right)
  expect not units.has(:fridge)
}

test "the doorway and the back door keep to the outer wall, off its corners and off each other" {
  roast = copy_of(:roast)
  for (x, y) in [(0, 0), (6, 5), (3, 3), (7, 4)] {
    expect roast.with_doorway(Cell { x, y }) fails Refusal.doorway_cant_go_there
    expect roast.with_fitted(at(:back_door, x, y)) fails Refusal.no_room_for(:back_door)
  }

  expect roast.with_doorway(Cell { x: 4, y: 0 }) fails Refusal.doorway_cant_go_there
  expect roast.with_fitted(at(:back_door, 6, 4)) fails Refusal.no_room_for(:back_door)
}

test "a unit can't be removed while a step uses it, and the first such step is named" {
  expect copy_of(:roast).without(:hob) fails Refusal.used_by_step(:hob, 1)
  expect copy_of(:roast).without(:back_door) fails Refusal.used_by_step(:back_door, 2)
  expect not copy_of(:feast).without(:cat).kitchen().units.has(:cat)
}

test "there are up to six steps, each with words, a station and different doors of the draft's" {
  beans = beans_on_toast()
  step = Step { words: "é".repeat(60), station: :hob, open: [:cupboard, :fridge] }
  expect beans.fault_in(List.filled(6, step)) is none
  expect beans.fault_in(List.filled(7, step)) == Refusal.too_many_steps
  for words in ["", " \u{3000}", "é".repeat(61)[..]] {
    expect beans.fault_in([Step { ..step, words }]) == Refusal.step_needs_words
  }

  for station in [Kind.sink, :fridge] {
    expect beans.fault_in([Step { ..step, station }]) == Refusal.step_needs_station
  }

  wrong: List<List<Kind>> = [[], [:fridge, :fridge], [:fridge, :oven], [:hob]]
  for open in wrong {
    expect beans.fault_in([step, Step { ..step, open }]) == Refusal.step_needs_doors
  }
}

test "characters are counted as a reader would, in any language" {
  for character in ["a", "e\u{301}", "食", "कि", "🍗", "👩🏽\u{200d}🍳"] {
    expect is_written(character.repeat(40), 40) and not is_written(character.repeat(41), 40)
  }

  expect not is_written("e" + "\u{301}".repeat(100_000), 40)
}

test "whatever edits are made, the draft is sound, and its kitchen is as it says" (seed: u32) {
  for draft in drafts_from(seed, 60) {
    (room, units) = (draft.room, draft.kitchen().units)
    expect draft.is_sound() and units == Map.of(draft.fitted, unit => (unit.kind, unit))
    expect draft.fixed.all(kind => units.has(kind))
    for kind, unit in units {
      expect draft.kinds.has(kind) and (kind is not :cat | :back_door or draft.fixed.has(kind))
      expect if kind == :back_door {
        room.is_inside(unit.front())
          and not room.is_inside(unit.corner)
          and unit.corner != room.doorway
      } else {
        unit.cells().all(cell => room.is_floor(cell))
      }
    }
  }
}
