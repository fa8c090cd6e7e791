import test_tabs { css, open_tab }
import ./helpers {
  choose, start_draft, take_every_hint, click_cell, drag_to, kitchen_in, open_draft, piece,
  place_of,
}
import ./rules/design { Design }
import ./rules/helpers as layouts { beans_on_toast }

with test_tabs

test "a unit is added, fitted, fixed and removed, and Undo takes each of those back" {
  tab = open_draft(Design.blank())
  tab.click("Units")
  tab.click("oven")
  expect kitchen_in(tab) == ["in the delivery"] and tab.is_disabled("Fix in place")
  tab.press_in(piece(:oven), "enter")
  if each(true, false) { tab.press("x") } else { tab.click("Fix in place") }
  tab.click("oven")
  expect kitchen_in(tab).is_empty()

  tab.click("Undo")
  expect tab.count(css(".padlock")) == 1
  tab.click("Undo")
  expect tab.count(css(".padlock")) == 0 and place_of(tab, :oven).starts_with("row 1, column 1")
  tab.focus(piece(:oven))
  for _ in 0..2 { tab.press("ctrl+z") }
  tab.press("backspace")
  expect kitchen_in(tab).is_empty() and tab.is_disabled("Undo")
}

test "removing a unit that a step uses is refused, naming the first such step" {
  tab = open_draft(beans_on_toast())
  (label, step) = each(("cupboard", 1), ("fridge", 2))
  tab.click(label)
  expect tab.is_visible("The {label} can't be removed while step {step} uses it.")
  expect kitchen_in(tab).size == 3 and tab.is_disabled("Undo")
}

test "the back door is tapped, dragged and keyed along the outer wall, and nowhere else" {
  tab = open_draft(beans_on_toast())
  tab.click("back door")
  click_cell(tab, 5, 2)
  expect place_of(tab, :back_door) == "row 2, column 5, facing west, hinge on the left"
  expect tab.is_disabled("Fix in place") and tab.is_disabled("Turn")
  for (x, y) in [(1, 4), (2, 4), (0, 4), (2, 2)] {
    drag_to(tab, :back_door, x, y)
    expect place_of(tab, :back_door) == "row 4, column 1, facing north, hinge on the left"
  }

  for key in ["left", "up", "f"] { tab.press(key) }
  expect place_of(tab, :back_door) == "row 2, column 0, facing east, hinge on the right"
  tab.press("backspace")
  tab.press_in(piece(:back_door), "enter")
  expect place_of(tab, :back_door) == "row 0, column 2, facing south, hinge on the left"
}

test "the designer can move the cat, but not free it" {
  tab = open_draft(beans_on_toast())
  tab.click("cat")
  tab.press_in(piece(:cat), "enter")
  for key in ["down", "x"] { tab.press(key) }
  expect place_of(tab, :cat) == "row 2, column 2"
  expect tab.attribute("Fix in place", "aria-pressed") == "true"
}

test "a spell of typing in the title is one edit, and is saved as it's typed" {
  tab = open_draft(beans_on_toast())
  for title in ["C", "Cr", "Crêpes"] { tab.type("Title", title) }
  tab.click("Units")
  tab.type("Title", "Crêpes for six")
  tab.click("Undo")
  expect tab.value("Title") == "Crêpes"
  tab.click("Undo")
  expect tab.value("Title") == "Beans on Toast" and tab.is_disabled("Undo")
  tab.type("Title", "Waffles")
  tab.reload()
  expect tab.value("Title") == "Waffles"
}

test "typing whose first key leaves the title as it was is still an edit of its own" {
  tab = open_tab("/")
  choose(tab, 7)
  take_every_hint(tab)
  start_draft(tab, "from Sunday Roast")
  tab.press_in(piece(:oven), "f")
  tab.focus("Title")
  for key in ["home", "shift+right", "S", "u", "p", "e", "r", "space", "S"] { tab.press(key) }
  expect tab.value("Title") == "Super Sunday Roast"
  tab.click("Undo")
  expect tab.value("Title") == "Sunday Roast" and place_of(tab, :oven).ends_with("on the left")
  tab.click("Undo")
  expect place_of(tab, :oven).ends_with("on the right") and tab.is_disabled("Undo")
}
