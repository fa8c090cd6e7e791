import test_tabs { css, open_tab, role }
import ./helpers { cook_quickly, drag_to, piece, place_of, skip_to_the_end, take_every_hint }

with test_tabs

test "the first dinner shows its room, its units and its recipe" {
  tab = open_tab("/")
  expect tab.count(css(".tile")) == 14
  expect tab.name_of(css("#unit-fridge"))
    == "Fridge, row 1, column 1, facing south, hinge on the left"
  expect tab.name_of(css("#unit-cupboard")) == "Cupboard, in the delivery"
  expect tab.texts(css(".step .needs"))
    == ["Stand at worktop and open cupboard", "Stand at worktop and open fridge"]
}

test "the first dinner is served as README.md shows" {
  tab = open_tab("/")
  drag_to(tab, :cupboard, 4, 1)
  tab.click("Cook")
  expect skip_to_the_end(tab)
    == "Stopped at step 1: Find the bread / The cupboard door hits the cook."
  for target in [piece(:cupboard), "Flip hinge", "Cook"] { tab.click(target) }
  expect skip_to_the_end(tab)
    == "Stopped at step 2: Butter it to the edges / The fridge door hits the wall."
  for target in [piece(:fridge), "Flip hinge", "Carry on from step 2"] { tab.click(target) }
  expect skip_to_the_end(tab)
    == "Dinner is served, in 12 paces! / That's as brisk as the chef's own kitchen, and earns a star."
}

test "the whole menu can be played through" {
  set_time_limit(120s)
  tab = open_tab("/")
  for paces in [12, 8, 8, 10, 16, 12, 27, 32, 30, 44] {
    take_every_hint(tab)
    expect cook_quickly(tab).starts_with("Dinner is served, in {paces} paces!")
    if paces != 44 { tab.click("Next dinner") }
  }

  expect not tab.is_visible("Next dinner")
  tab.click("Menu")
  expect tab.is_visible("Every door has opened. Compliments to the fitter!")
}

test "the help opens and closes, and its keys don't reach the kitchen" {
  tab = open_tab("/")
  tab.press_in(piece(:cupboard), "enter")
  tab.click("How to play")
  expect tab.has_text(role(:dialog), "Flip the hinge")
  for key in ["f", "escape"] { tab.press(key) }
  expect tab.count(role(:dialog)) == 0 and place_of(tab, :cupboard).ends_with("hinge on the left")
}

test "a drop lands under the pointer whatever the window's shape" {
  tab = open_tab("/")
  (width, height) = each((1900, 620), (900, 1000), (360, 700))
  tab.resize(width, height)
  tab.hover(piece(:cupboard))
  tab.pointer_down()
  tile = tab.bounding_boxes(css(".tile"))[9]
  page = tab.bounding_box(css(".page"))
  tab.point_at(
    css(".page"),
    tile.x + tile.width / 2.0 - page.x,
    tile.y + tile.height / 2.0 - page.y,
  )
  tab.pointer_up()
  expect place_of(tab, :cupboard).starts_with("row 2, column 5")
}

test "random use never breaks the page" {
  set_time_limit(120s)
  open_tab("/").run_random_steps(80)
}
