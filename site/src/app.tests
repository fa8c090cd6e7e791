import test_tabs { css, open_tab, role }
import ./helpers { cook_quickly, piece, place_of, take_every_hint }

with test_tabs

test "the first dinner shows its room, its units and its recipe" {
  tab = open_tab("/")
  expect tab.count(css(".tile")) == 14
  expect tab.name_of(css("#unit-fridge"))
    == "Fridge, row 1, column 1, facing south, hinge on the left"
  expect tab.name_of(css("#unit-cupboard")) == "Cupboard, in the delivery"
  expect tab.texts(css(".step .needs"))
    == ["Stand at worktop and open cupboard", "Stand at worktop and open fridge"]
}

test "the whole menu can be played through" {
  set_time_limit(120s)
  tab = open_tab("/")
  for paces in [12, 8, 8, 10, 16, 12, 27, 32, 30, 44] {
    take_every_hint(tab)
    expect cook_quickly(tab).starts_with("Dinner is served, in {paces} paces!")
    if paces != 44 { tab.click("Next dinner") }
  }

  expect not tab.is_visible("Next dinner")
  tab.click("Menu")
  expect tab.is_visible("Every door has opened. Compliments to the fitter!")
}

test "the help opens and closes, and its keys don't reach the kitchen" {
  tab = open_tab("/")
  tab.press_in(piece(:cupboard), "enter")
  tab.click("How to play")
  expect tab.has_text(role(:dialog), "Flip the hinge")
  for key in ["f", "escape"] { tab.press(key) }
  expect tab.count(role(:dialog)) == 0 and place_of(tab, :cupboard).ends_with("hinge on the left")
}

test "a drop lands under the pointer whatever the window's shape" {
  tab = open_tab("/")
  (width, height) = each((1900, 620), (900, 1000), (360, 700))
  tab.resize(width, height)
  tab.hover(piece(:cupboard))
  tab.pointer_down()
  tile = tab.bounding_boxes(css(".tile"))[9]
  page = tab.bounding_box(css(".page"))
  tab.point_at(
    css(".page"),
    tile.x + tile.width / 2.0 - page.x,
    tile.y + tile.height / 2.0 - page.y,
  )
  tab.pointer_up()
  expect place_of(tab, :cupboard).starts_with("row 2, column 5")
}

test "random use never breaks the page" {
  set_time_limit(120s)
  open_tab("/").run_random_steps(80)
}
