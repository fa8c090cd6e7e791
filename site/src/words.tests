import ./rules/dinner { cook }
import ./rules/helpers { at, fitted }

const plan = """
  #######
  #.....#
  #.....#
  #.....#
  #@#####
  """

fn story(units: [Unit], open: [Kind]) -> Text {
  step = Step { words: "", station: :hob, open }
  failure = cook(fitted(plan, units), [step]).failure else return "served"
  explain(step, failure.trouble).join(" ")
}

test "each kind of trouble names its things" {
  expect story([], [:oven, :drawers])
    == "Still waiting to be fitted: the hob, the oven and the drawers."
  expect story([at(:hob, 3, 3)], []) == "The hob faces the wall, so the cook has nowhere to stand."
  expect story([at(:hob, 3, 1), at(:cat, 1, 3), at(:oven, 3, 2)], [])
    == "The cook can't get to the hob. In the way: the cat and the oven."
  expect story(
    [at(:hob, 1, 1), at(:drawers, 3, 1), at(:cat, 3, 3), at(:oven, 5, 1)],
    [:oven, :drawers],
  ) == "The cook can't get to the open oven. In the way: the oven door and the top drawer."
}

test "every bump is told, and a clash of two doors only once" {
  units = [at(:hob, 1, 1), at(:fridge, 2, 1), at(:oven, 3, 1), at(:cupboard, 5, 1, hinge: :right)]
  expect story(units, [:oven, :fridge, :cupboard])
    == "The fridge door hits the oven door and the cook. The cupboard door hits the wall."
}

expect describe(at(:oven, 3, 1, facing: :east, hinge: :right))
  == "row 1, column 3, facing east, hinge on the right"
