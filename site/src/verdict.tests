// What the page says of a failed dinner, and which units it outlines.
import test_tabs { BoundingBox, BrowserTab, css, wait }
import ./helpers { cook_in, cook_quickly, drawn_at, open_kitchen }
import ./menu { Dish }
import ./rules/helpers as layouts { at }
import ./rules/unit { Kind, Unit }

with test_tabs

// The chef's kitchen, with these units in place of the chef's own.
fn open_changed(dish: Dish, changed: [Unit]) -> BrowserTab {
  kept = dish.puzzle().answer.filter(unit => not changed.any(other => other.kind == unit.kind))
  open_kitchen(dish, kept + changed)
}

fn outlined(tab: BrowserTab) -> List<Kind> {
  Kind.all.filter(kind => tab.count(css("#unit-{kind.name}.blamed")) == 1)
}

test "every door that hits something has its sentence and its outline" {
  tab = open_changed(:feast, [
    at(:hob, 5, 3),
    at(:fridge, 6, 5, facing: :west),
    at(:oven, 2, 4, facing: :north, hinge: :right),
    at(:drawers, 1, 2, facing: :east),
  ])
  expect cook_quickly(tab)
    == "Stopped at step 4: Serve everything, now / The larder door hits the top drawer. The fridge door hits the cook. The oven door hits the larder door."
  expect outlined(tab) == [Kind.fridge, :oven, :larder, :drawers]
}

test "a door that hits many things names and outlines them all" {
  tab = open_changed(:feast, [
    at(:larder, 2, 3, facing: :north),
    at(:oven, 3, 1),
    at(:drawers, 4, 1),
  ])
  expect cook_quickly(tab)
    == "Stopped at step 1: Wash a mountain of greens / The larder door hits the cat, the drawers and the oven."
  expect outlined(tab) == [Kind.oven, :larder, :drawers, :cat]
}

test "an open door that blocks the cook's walk is outlined, and the door beyond it isn't" {
  tab = open_changed(:soup, [at(:cupboard, 3, 2, facing: :east, hinge: :right)])
  expect cook_quickly(tab)
    == "Stopped at step 3: Season, stir and taste / The cook can't get to the open cupboard. In the way: the top drawer."
  expect outlined(tab) == [Kind.drawers]
}

test "a unit and an open door that block one walk are both outlined" {
  tab = open_changed(:alaska, [at(:oven, 4, 2), at(:cupboard, 2, 2, facing: :north)])
  expect cook_quickly(tab)
    == "Stopped at step 1: Whip the meringue / The cook can't get to the open cupboard. In the way: the oven and the cupboard door."
  expect outlined(tab) == [Kind.oven, :cupboard]
}

test "all that a step lacks is named and outlined, and nothing that's only needed later" {
  tab = open_kitchen(:alaska, [])
  expect cook_quickly(tab)
    == "Stopped at step 1: Whip the meringue / Still waiting to be fitted: the worktop, the fridge and the cupboard."
  expect outlined(tab) == [Kind.fridge, :cupboard, :worktop]
}

test "a station that faces a pillar blames only the wall, though units have cut it off" {
  tab = open_kitchen(:alaska, [
    at(:worktop, 3, 3, facing: :west),
    at(:fridge, 2, 2),
    at(:cupboard, 2, 4),
    at(:oven, 1, 3),
  ])
  expect cook_quickly(tab)
    == "Stopped at step 1: Whip the meringue / The worktop faces the wall, so the cook has nowhere to stand."
  expect outlined(tab).is_empty()

  // The cook is still in the doorway, and the bump is on the pillar's east face.
  expect cook_in(tab) == (5, 4)
  expect drawn_at(tab, "#impact") == (180.0, 210.0)
}

test "one unit that plugs the aisle is blamed, and not two that the cook might go through instead" {
  tab = open_changed(:roast, [at(:hob, 4, 4, facing: :north)])
  expect cook_quickly(tab)
    == "Stopped at step 1: Scrub the carrots / The cook can't get to the sink. In the way: the hob."
  expect outlined(tab) == [Kind.hob]

  // The cook has come one pace in from the doorway, and the bump is on the hob's east side.
  expect cook_in(tab) == (4, 5)
  expect drawn_at(tab, "#impact") == (297.0, 270.0)
}

test "a station that's in the way of its own front is called itself" {
  (hob, things) = each(
    (at(:hob, 3, 2, facing: :west), "the hob itself"),
    (at(:hob, 4, 2), "the hob itself and the oven"),
  )
  expect cook_quickly(open_changed(:pancakes, [hob]))
    == "Stopped at step 1: Sift the flour / The cook can't get to the hob. In the way: {things}."
}

test "the back door can be in the way of the back doorstep" {
  expect cook_quickly(open_changed(:roast, [at(:back_door, 4, 0)]))
    == "Stopped at step 3: Let the smoke out / The cook can't get to the back doorstep. In the way: the back door."
}

// A page test can't see a colour, so test/outlines.py calls this and reads the picture. It returns
// where the fridge and the cupboard are in it.
fn photograph_a_bump(is_dark: Bool, name: Str) -> List<BoundingBox> {
  tab = open_changed(:toast, [at(:fridge, 1, 1, hinge: :left)])
  tab.set_dark_mode(is_dark)
  expect cook_quickly(tab)
    == "Stopped at step 2: Butter it to the edges / The fridge door hits the wall."
  expect outlined(tab) == [Kind.fridge]

  // The board would otherwise still be shaking.
  tab.set_reduced_motion(true)
  wait(1s)
  tab.screenshot(name)
  [Kind.fridge, :cupboard].map(kind => tab.bounding_box(css("#unit-{kind.name} .body")))
}
