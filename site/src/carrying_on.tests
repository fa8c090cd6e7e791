// Carrying on from the step that went wrong.
import test_tabs { BoundingBox, BrowserTab, becomes_true, css, open_tab, wait }
import ./helpers {
  Screen, add_step, choose, cook_in, cook_quickly, expect_steps_beside_their_arcs, fit, is_within,
  move_step_down, open_draft, open_with_hints, own_dinners_in, phone_and_narrow_window, piece,
  report_in, skip_to_the_end, start_draft, take_every_hint, ticks_in,
}
import ./menu { Dish }
import ./rules/link { code_of }
import ./rules/helpers as layouts { at, beans_on_toast }
import ./rules/unit { Kind }

with test_tabs

const from_2 = "Carry on from step 2"
const from_3 = "Carry on from step 3"
const oven_hits_cook = "Stopped at step 3: Let the smoke out, again / The oven door hits the cook."

const feast_is_served =
  "Dinner is served, in 44 paces! / That's as brisk as the chef's own kitchen, and earns a star."

fn offer_in(tab: BrowserTab) -> Text? { tab.texts(css(".carry-on")).first() }

fn flip(tab: BrowserTab, kind: Kind) { tab.press_in(piece(kind), "f") }

fn stop_the_feast_at_step_3(screen: Screen? = none) -> BrowserTab {
  tab = open_with_hints(10, screen: screen)
  flip(tab, :oven)
  expect cook_quickly(tab) == oven_hits_cook and offer_in(tab) == from_3
  tab
}

test "The Feast is mended and carried on from step 3, and is served in all of its 44 paces" {
  set_time_limit(120s)
  tab = stop_the_feast_at_step_3()
  flip(tab, :oven)
  expect report_in(tab) == ""
  tab.set_frame_rate(10)
  tab.click(from_3)
  expect cook_in(tab) == (2, 5) and ticks_in(tab) == ["done", "done", "doing", "to_do"]
  shut = css(".leaf:is([transform='rotate(0)'], [transform='translate(0 0)'])")
  expect tab.count(css(".leaf")) == 5 and tab.count(shut) == 5

  // The cook would stand at row 4, column 3 to use the sink.
  always(
    () => cook_in(tab) != (4, 3),
    () => {
      expect becomes_true(20s, () => tab.is_visible(css(".report")))
    },
  )

  expect report_in(tab) == feast_is_served and offer_in(tab) is none
  tab.reload()
  tab.click("Menu")
  expect tab.texts(css("[data-medal=starred] :is(strong, small)")) == ["10. The Feast", "44 paces"]
}

test "the offer follows the step that Baked Alaska stops at next" {
  tab = open_with_hints(8)
  for kind in [Kind.freezer, :oven] { flip(tab, kind) }
  expect cook_quickly(tab)
    == "Stopped at step 2: Heap ice cream on the sponge / The cupboard door hits the freezer door."
  flip(tab, :freezer)
  expect offer_in(tab) == from_2
  tab.press("o")
  expect ticks_in(tab) == ["done", "doing", "to_do", "to_do"]
  report = "Stopped at step 3: Three minutes in the heat / The cook can't get to the open oven. In the way: the oven door."
  expect skip_to_the_end(tab) == report
  tab.click(from_3)
  expect report_in(tab) == "" and skip_to_the_end(tab) == report
  flip(tab, :oven)
  tab.click(from_3)
  expect skip_to_the_end(tab).starts_with("Dinner is served, in 32 paces!")
}

test "after an undo, carrying on starts at the sink, and Cook still starts in the doorway" {
  tab = open_with_hints(10)
  tab.press_in(piece(:drawers), "backspace")
  expect cook_quickly(tab)
    == "Stopped at step 2: Stir four pans at once / Still waiting to be fitted: the drawers."
  tab.click(each("Undo", "Hint"))
  (label, row, column) = each((from_2, 4, 3), ("Cook", 2, 7))
  tab.click(label)
  expect cook_in(tab) == (row, column)
  expect skip_to_the_end(tab) == feast_is_served and offer_in(tab) is none
}

test "there's no offer before a dinner or after one that stops at step 1, and the key does nothing" {
  tab = open_tab("/")
  choose(tab, 10)
  tab.press("o")
  expect offer_in(tab) is none and tab.is_visible("Cook") and report_in(tab) == ""
  take_every_hint(tab)
  flip(tab, :fridge)
  report = cook_quickly(tab)
  tab.press("o")
  expect report.starts_with("Stopped at step 1") and report_in(tab) == report
  expect offer_in(tab) is none
}

test "the key is listed under the question mark" {
  tab = open_tab("/")
  tab.click("How to play")
  expect tab.texts(css(".help dt")).last() == "Carry on"
  expect tab.texts(css(".help dd")).last() == "O"
}

test "if a change has blocked an earlier step, the cook carries on from that one" {
  tab = stop_the_feast_at_step_3()
  flip(tab, :oven)

  // Without the hob, there's nowhere that step 2 is done.
  (kind, label) = each((Kind.drawers, "drawers"), (Kind.hob, "hob"))
  tab.press_in(piece(kind), "backspace")
  tab.click(from_3)
  expect cook_in(tab) == (4, 3) and ticks_in(tab) == ["done", "doing", "to_do", "to_do"]
  expect skip_to_the_end(tab)
    == "Stopped at step 2: Stir four pans at once / Still waiting to be fitted: the {label}."

  flip(tab, :fridge)
  tab.click(from_2)
  expect cook_in(tab) == (2, 7) and skip_to_the_end(tab).starts_with("Stopped at step 1")
  expect offer_in(tab) is none and tab.texts(css(".tally")) == ["0/10"]
}

test "the offer waits while a dinner is acted out, and outlasts one that's called off" {
  tab = stop_the_feast_at_step_3()
  flip(tab, :oven)
  tab.click("Cook")
  tab.press("o")
  expect tab.is_disabled(from_3) and ticks_in(tab)[0] == "doing"
  tab.click("Undo")
  tab.click(from_3)
  expect skip_to_the_end(tab) == oven_hits_cook
}

type Ending = start_over | reload | other_dinner | other_tab | missed_save

test "Start over, a reload, another dinner and another tab's change each take the offer away" {
  tab = stop_the_feast_at_step_3()
  match each(Ending.all) {
    :start_over => for label in ["Start over", "Undo"] { tab.click(label) }
    :reload => tab.reload()
    :other_dinner => for number in [3, 10] { choose(tab, number) }
    :other_tab => flip(open_tab("/"), :oven)
    :missed_save => {
      tab.store(:local, "every-door", `{"latest":"feast"}`, is_heard: false)
      flip(tab, :oven)
    }
  }

  tab.press("o")
  expect offer_in(tab) is none and tab.is_visible("Cook")
}

test "a move in another tab's dinner leaves the offer, and so does choosing this one again" {
  tab = stop_the_feast_at_step_3()
  other = open_tab("/")
  choose(other, 3)
  other.click("Hint")
  choose(tab, 10)
  expect offer_in(tab) == from_3 and offer_in(other) is none
}

test "a slower dinner that's carried on doesn't replace the best count of the player's own dinner" {
  set_time_limit(120s)
  tab = open_draft(beans_on_toast())
  tab.click("Finish")
  fit(tab, at(:cupboard, 3, 3, facing: :west, hinge: :right))
  fit(tab, at(:fridge, 2, 1, hinge: :right))
  expect cook_quickly(tab).starts_with("Dinner is served, in 13 paces!")
  fit(tab, at(:fridge, 1, 3, facing: :east))
  expect cook_quickly(tab).starts_with("Stopped at step 2")
  fit(tab, at(:fridge, 4, 1, facing: :west, hinge: :right))
  tab.click(from_2)
  expect skip_to_the_end(tab)
    == "Dinner is served, in 17 paces! / The chef's kitchen takes 15. Match that for a star."
  expect own_dinners_in(tab) == ["Beans on Toast: 13 paces, starred"]
}

test "a quicker dinner that's carried on with a unit waiting ends the offer, and doesn't count" {
  set_time_limit(120s)
  tab = open_draft(beans_on_toast().with_delivered(:worktop).with_fitted(at(:worktop, 4, 1)))
  tab.click("Finish")
  take_every_hint(tab)
  expect cook_quickly(tab)
    == "Dinner is served, in 15 paces! / That's as brisk as the chef's own kitchen, and earns a star."
  for kind in [Kind.worktop, :fridge] { tab.press_in(piece(kind), "backspace") }
  expect cook_quickly(tab).starts_with("Stopped at step 2")
  fit(tab, at(:fridge, 2, 1, hinge: :right))
  tab.click(from_2)
  expect skip_to_the_end(tab)
    == "Dinner is served, in 13 paces! / It doesn't count until the whole delivery is fitted. Still waiting to be fitted: the worktop."
  expect offer_in(tab) is none and own_dinners_in(tab) == ["Beans on Toast: 15 paces, starred"]
}

// Step 2 opens the fridge into the cupboard's door.
fn stop_the_draft_at_step_2() -> BrowserTab {
  tab = open_draft(beans_on_toast().with_fitted(at(:fridge, 1, 3, facing: :east)))
  expect cook_quickly(tab).starts_with("Stopped at step 2") and offer_in(tab) == from_2
  tab
}

test "the draft's offer is refused whenever Cook is, and outlasts every edit but those to the steps" {
  tab = stop_the_draft_at_step_2()
  tab.type("Title", "Beans")
  for label in ["oven", "Finish", "Room", "Row 1, column 3, floor", "Row 2, column 3, floor"] {
    tab.click(label)
  }

  tab.click(each(from_2, "Cook"))
  expect report_in(tab)
    == "Not ready to cook / Walls cut 2 cells of floor off from the doorway: row 1, column 4 and row 2, column 4."
  for label in ["Undo", "Undo", from_2] { tab.click(label) }
  expect skip_to_the_end(tab).starts_with("Stopped at step 2")
}

type Rewrite = reworded | added | removed | undone | other_tab

test "any change to the draft's steps takes the offer away, and Undo doesn't bring it back" {
  tab = stop_the_draft_at_step_2()
  tab.click("Recipe")
  match each(Rewrite.all) {
    :reworded => {
      tab.click("Edit step 1")
      tab.type("Words", "Find the beans")
      tab.click("Save")
    }
    :added => add_step(tab, "Wash up", ["hob", "cupboard"])
    :removed => for label in ["Edit step 2", "Remove"] { tab.click(label) }
    :undone => {
      add_step(tab, "Wash up", ["hob", "cupboard"])
      expect cook_quickly(tab).starts_with("Stopped at step 2") and offer_in(tab) == from_2
      tab.click("Undo")
    }
    :other_tab => {
      other = open_tab("/")
      for label in ["Recipe", "Edit step 2", "Remove"] { other.click(label) }
    }
  }

  expect offer_in(tab) is none
  for key in ["ctrl+z", "o"] { tab.press(key) }
  expect offer_in(tab) is none and tab.is_visible("Cook")
}

test "a link to the open dinner leaves its offer, but a new draft with the same steps has none" {
  link = "/#dinner={code_of(beans_on_toast())}"
  tab = stop_the_draft_at_step_2()
  tab.visit(link)
  expect offer_in(tab) is none
  take_every_hint(tab)
  tab.press_in(piece(:fridge), "backspace")
  expect cook_quickly(tab).starts_with("Stopped at step 2")
  tab.visit(link)
  expect offer_in(tab) == from_2

  for label in ["Menu", "Back to the draft"] { tab.click(label) }
  expect cook_quickly(tab).starts_with("Stopped at step 2") and offer_in(tab) == from_2
  for label in ["Menu", "Copy to the draft", "Replace"] { tab.click(label) }
  expect offer_in(tab) is none
}

// They're side by side on a 360 by 700 phone, in a row that's as tall as Cook is by itself.
fn expect_in_one_row(tab: BrowserTab, labels: [Str]) {
  var left = 0.0
  for label in labels {
    button = tab.bounding_box(label)
    expect is_within(button, BoundingBox { x: left, y: 649.0, width: 360.0 - left, height: 51.0 })
    expect button.height == 44.0 and not tab.overflows_horizontally(label)
    left = button.x + button.width
  }
}

test "on a phone, a draft of Sunday Roast is carried on beside Cook and Finish, and scores nothing" {
  set_time_limit(120s)
  tab = open_with_hints(7, screen: each(phone_and_narrow_window))
  start_draft(tab, "from Sunday Roast")
  flip(tab, :back_door)
  expect cook_quickly(tab).starts_with("Stopped at step 3")
  expect_in_one_row(tab, ["Cook again", from_3, "Finish"])
  tab.click("Recipe")
  expect_steps_beside_their_arcs(tab, Dish.roast.puzzle().steps)

  flip(tab, :back_door)
  expect_in_one_row(tab, ["Cook", from_3, "Finish"])
  tab.click(from_3)
  expect_in_one_row(tab, ["Skip to the end", from_3, "Finish"])
  expect skip_to_the_end(tab).starts_with("Dinner is served, in 27 paces!")
  tab.click("Menu")
  expect tab.texts(css(".choice small")).all(score => score == "Not served yet")
  tab.click("Close")

  flip(tab, :back_door)
  expect cook_quickly(tab).starts_with("Stopped at step 3") and offer_in(tab) == from_3
  move_step_down(tab, 1, 2)
  expect tab.texts(css(".step strong")).last() == "Scrub the carrots" and offer_in(tab) is none
}

// The button is disabled while the dinner that it began is acted out, and so can't keep the focus.
test "the keys still work after the offer has been pressed" {
  tab = stop_the_feast_at_step_3(screen: each(phone_and_narrow_window))
  expect_in_one_row(tab, ["Cook again", from_3])
  tab.press_in(from_3, "enter")
  wait(100ms)
  tab.press("ctrl+z")
  tab.press("o")
  expect skip_to_the_end(tab) == feast_is_served
}
