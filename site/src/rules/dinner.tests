import ./helpers { at, fitted }
import ./thing { Thing }
import ./unit { Kind, Unit }

const plan = """
  #######
  #.....#
  #.....#
  #.....#
  #.....#
  #@#####
  """

// The cook stands at (3, 3) to use it.
const hob = at(:hob, 3, 4, facing: :north)

fn opening(open: [Kind]) -> Step { Step { words: "", station: :hob, open } }

fn failure_of(units: [Unit], steps: [Step]) -> (Int, List<Thing>)? {
  cook(fitted(plan, units), steps).failure.map(it => (Int(it.step), it.trouble.things()))
}

test "doors may share the floor if they take turns" {
  units = [hob, at(:oven, 2, 1), at(:fridge, 3, 1)]
  expect failure_of(units, [opening([:oven]), opening([:fridge])]) is none
  expect failure_of(units, [opening([:oven]), opening([:oven, :fridge])])
    == (1, [Thing.door(:fridge), Thing.door(:oven)])
}

test "of two blocked steps, the earlier is named" {
  units = [hob, at(:oven, 1, 1), at(:fridge, 4, 1), at(:cat, 4, 2)]
  expect failure_of(units, [opening([]), opening([:fridge]), opening([:oven])])
    == (1, [Thing.unit(:cat)])
  expect failure_of(units, [opening([:oven]), opening([:fridge])]) == (0, [Thing.wall])
}

test "carrying on starts at the step that's asked for, unless an earlier one is blocked" {
  kitchen = fitted(plan, [hob, at(:oven, 2, 1)])
  (works, blocked) = (opening([:oven]), opening([:fridge]))
  expect cook_from(kitchen, [works, works, works], 2).1 == 2
  expect cook_from(kitchen, [works, works, blocked], 1).1 == 1
  expect cook_from(kitchen, [works, blocked, works], 2).1 == 1
  expect cook_from(kitchen, [blocked, blocked, works], 2).1 == 0

  // It's four paces to the hob, and two to the oven and two back in each step.
  expect cook_from(kitchen, [works, works, works], 2).0.paces() == 4 + 3 * 4
}

test "dinner goes as far as the first step that needs a missing unit" {
  expect failure_of([hob], [opening([]), opening([:oven])]) == (1, [Thing.unit(:oven)])
  expect failure_of([], [opening([])]) == (0, [Thing.unit(:hob)])
  expect failure_of([], []) is none
}

test "a station that faces the wall has nowhere to stand" {
  expect failure_of([at(:hob, 3, 4)], [opening([])]) == (0, [Thing.wall])
}

test "an open drawer can cut the cook off from another door" {
  units = [
    at(:hob, 1, 1),
    at(:drawers, 3, 1),
    at(:sink, 3, 3, facing: :west),
    at(:fridge, 5, 4, facing: :north, hinge: :right),
  ]
  expect failure_of(units, [opening([:drawers]), opening([:fridge])]) is none
  expect failure_of(units, [opening([:drawers, :fridge])]) == (0, [Thing.door(:drawers)])
}

test "a drawer is reached from its end or from either side, if that's all that's free" {
  drawers = at(:drawers, 3, 1)
  (left, right, end) = (at(:cat, 2, 2), at(:worktop, 4, 2), at(:oven, 3, 3))
  (x, y, others) = each((3, 3, [left, right]), (2, 2, [right, end]), (4, 2, [left, end]))
  kitchen = fitted(plan, [at(:hob, 1, 1), drawers] + others)
  dinner = cook(kitchen, [opening([:drawers])])
  expect dinner.failure is none and dinner.scenes[0].errands[0].last() == Cell { x, y }
  expect failure_of([at(:hob, 1, 1), drawers, left, right, end], [opening([:drawers])]) is not none
}

test "paces count the way in, and each errand there and back" {
  kitchen = fitted(plan, [hob, at(:oven, 2, 1), at(:drawers, 5, 1)])

  // It's four paces to the hob, two to the oven's front and two to the side of the drawer.
  expect cook(kitchen, [opening([:oven]), opening([:drawers])]).paces() == 4 + 2 * 2 + 2 * 2
}

test "a station on the edge of the plan, facing out, faces the wall" {
  kitchen = fitted("##.##\n#...#\n#@###", [at(:hob, 2, 0, facing: :north)])

  // The only way to the cell beyond it is through the hob, but moving that wouldn't help.
  expect cook(kitchen, [opening([])]).failure?.trouble.things() == [Thing.wall]
}
