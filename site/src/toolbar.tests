import test_tabs { BrowserTab, css, open_tab }
import ./helpers { board, choose, click_cell, drag_to, pick_up, piece, place_of, point_at_cell }

with test_tabs

test "the picked unit is turned, flipped and sent back" {
  tab = open_tab("/")
  expect tab.is_disabled("Turn") and tab.is_disabled("Flip hinge")
  drag_to(tab, :cupboard, 4, 1)
  tab.click("Turn")
  tab.click("Flip hinge")
  expect place_of(tab, :cupboard) == "row 1, column 4, facing west, hinge on the right"
  click_cell(tab, 4, 1)
  expect place_of(tab, :cupboard) == "row 1, column 4, facing north, hinge on the right"
  tab.click("Send back")
  expect place_of(tab, :cupboard) == "in the delivery"
}

test "a fixed unit can only be flipped, and says so" {
  tab = open_tab("/")
  click_cell(tab, 1, 1)
  expect tab.is_visible("The fridge is fixed, but you can flip it.")
  expect tab.is_disabled("Turn") and tab.is_disabled("Send back")
  for key in ["r", "down", "backspace"] { tab.press(key) }
  expect tab.is_visible("The fridge is fixed in place.")
  click_cell(tab, 1, 1)
  expect place_of(tab, :fridge) == "row 1, column 1, facing south, hinge on the right"
}

test "each change can be undone, even starting over, and a refused one isn't a change" {
  tab = open_tab("/")
  drag_to(tab, :cupboard, 4, 1)
  drag_to(tab, :cupboard, 3, 1)
  expect tab.is_visible("There's no room for the cupboard there.")
  tab.click("Start over")
  expect place_of(tab, :cupboard) == "in the delivery" and tab.is_disabled("Start over")
  tab.click("Undo")
  expect place_of(tab, :cupboard).starts_with("row 1, column 4")
  tab.press("ctrl+z")
  expect place_of(tab, :cupboard) == "in the delivery" and tab.is_disabled("Undo")
  tab.click("Redo")
  expect place_of(tab, :cupboard).starts_with("row 1, column 4")
}

test "the keyboard can fit, move, turn and flip a unit" {
  tab = open_tab("/")
  tab.press_in(piece(:cupboard), "enter")
  expect place_of(tab, :cupboard).starts_with("row 1, column 2")
  for key in ["right", "down", "r", "f"] { tab.press(key) }
  expect place_of(tab, :cupboard) == "row 2, column 4, facing west, hinge on the right"
  expect tab.is_focused(piece(:cupboard))
}

test "Escape or Undo in the middle of a drag ends it" {
  tab = open_tab("/")
  drag_to(tab, :cupboard, 4, 1)
  pick_up(tab, :cupboard)
  point_at_cell(tab, 2, 2)
  expect tab.count(css(".carried")) == 1
  tab.press(each("escape", "ctrl+z"))
  expect tab.count(css(".carried")) == 0
  tab.pointer_up()
  expect not place_of(tab, :cupboard).starts_with("row 2")
}

test "a wide unit turns in the delivery, and comes in that way round" {
  tab = open_tab("/")
  choose(tab, 6)
  tab.click(piece(:larder))
  match each(0..3) {
    0 => tab.click(piece(:larder))
    1 => tab.click("Turn")
    else => tab.press("r")
  }

  expect place_of(tab, :larder) == "in the delivery, facing west" and tab.is_disabled("Undo")
  if each(true, false) {
    pick_up(tab, :larder)
    tab.point_at(css(board), 270.0, 180.0)
    tab.pointer_up()
    expect place_of(tab, :larder).starts_with("row 2, column 4, facing west")
  } else {
    // The first place that it fits has the wall to its west.
    tab.press_in(piece(:larder), "enter")
    expect place_of(tab, :larder).starts_with("row 1, column 3, facing east")
  }
}

test "another tab's move takes a refusal away, but leaves the picked unit and its turn" {
  tab = open_tab("/")
  choose(tab, 6)
  tab.press_in(piece(:larder), "r")
  click_cell(tab, 1, 2)
  expect tab.count(css(".refused")) == 1
  open_tab("/").press_in(piece(:oven), "enter")
  expect place_of(tab, :oven).starts_with("row") and tab.count(css(".refused")) == 0
  expect tab.count(css("#unit-larder .selection")) == 1
  expect place_of(tab, :larder) == "in the delivery, facing west"
}

test "a narrow unit doesn't turn in the delivery" {
  tab = open_tab("/")
  tab.press_in(piece(:cupboard), "r")
  expect place_of(tab, :cupboard) == "in the delivery" and tab.is_disabled("Turn")
}

fn advice_in(tab: BrowserTab) -> Text { tab.texts(css(".advice"))[0] }

test "the cat won't be sent back, and says so until it's let go" {
  tab = open_tab("/")
  choose(tab, 5)
  tab.click(piece(:cat))
  expect advice_in(tab) == "Shh. The cat is asleep."
  tab.press("backspace")
  expect advice_in(tab) == "The cat is not going anywhere."
  expect place_of(tab, :cat) == "row 2, column 3" and tab.is_disabled("Undo")
  tab.press("escape")
  expect advice_in(tab) == "Drag a unit to move it, or pick it to turn and flip it."
}

test "a turn in the delivery outlasts an Undo, but not a change of dinner" {
  tab = open_tab("/")
  choose(tab, 6)
  for key in ["r", "enter"] { tab.press_in(piece(:larder), key) }
  expect place_of(tab, :larder).starts_with("row")
  tab.click("Undo")
  expect place_of(tab, :larder) == "in the delivery, facing west"
  for number in [1, 6] { choose(tab, number) }
  expect place_of(tab, :larder) == "in the delivery"
}

test "a hint sends back the unit that's in its place, and one Undo takes back both" {
  tab = open_tab("/")
  choose(tab, 2)
  tab.press_in(piece(:fridge), "enter")
  expect place_of(tab, :fridge).starts_with("row 1, column 2")
  tab.click("Hint")
  expect place_of(tab, :worktop).starts_with("row 1, column 2")
  expect tab.count(css("#unit-worktop .selection")) == 1
  expect place_of(tab, :fridge) == "in the delivery"
  tab.click("Undo")
  expect place_of(tab, :fridge).starts_with("row 1, column 2")
  expect place_of(tab, :worktop) == "in the delivery"
}
