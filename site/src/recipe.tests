import test_tabs
import ./helpers { cook_quickly, expect_steps_beside_their_arcs, open_kitchen, piece }

with test_tabs

test "on a phone, any step of The Feast is read with its arcs in view, even under a report" {
  feast = Dish.feast.puzzle()
  tab = open_kitchen(:feast, feast.answer)
  tab.resize(360, 700)
  expect_steps_beside_their_arcs(tab, feast.steps)
  tab.press_in(piece(:oven), "f")
  expect cook_quickly(tab).starts_with("Stopped")
  expect_steps_beside_their_arcs(tab, feast.steps)
}
