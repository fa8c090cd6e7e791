import test_tabs { BrowserTab, css, open_tab, role }
import ./helpers { add_step, move_step_down, open_draft, saved_in }
import ./rules/helpers as layouts { beans_on_toast }

with test_tabs

fn open_recipe() -> BrowserTab {
  tab = open_draft(beans_on_toast().with_delivered(:sink))
  tab.click("Recipe")
  tab
}

fn words_in(tab: BrowserTab) -> List<Text> { tab.texts(css(".step strong")) }

test "steps are added up to six, even ones that are alike" {
  tab = open_recipe()
  for _ in 0..4 { add_step(tab, "Rinse", ["sink", "cupboard", "fridge"]) }
  expect words_in(tab).size == 6 and tab.is_disabled("Add a step")
  expect tab.texts(css(".step .needs"))[5] == "Stand at sink and open cupboard + fridge"
}

test "a step is rewritten, moved and removed, and Undo takes each of those back" {
  tab = open_recipe()
  before = saved_in(tab).draft
  tab.click("Edit step 1")
  tab.type("Words", "Find the beans")
  for label in ["sink", "fridge", "cupboard", "Save"] { tab.click(label) }
  expect tab.texts(css(".step .needs"))[0] == "Stand at sink and open fridge"
  move_step_down(tab, 1, 1)
  expect words_in(tab) == ["Butter and stir", "Find the beans"]
  for label in ["Edit step 1", "Remove"] { tab.click(label) }
  expect words_in(tab) == ["Find the beans"]
  for _ in 0..3 { tab.click("Undo") }
  expect saved_in(tab).draft == before and tab.is_disabled("Undo")
}

test "a step isn't saved without its words or a door, and says so" {
  tab = open_recipe()
  (words, said) = each(
    (Text(""), "A step needs 1 to 60 characters of words."),
    ("x".repeat(61), "A step needs 1 to 60 characters of words."),
    ("x".repeat(60), "A step needs at least one door to open."),
  )
  add_step(tab, words, [])
  expect tab.has_text(role(:dialog), said) and saved_in(tab).draft?.steps.size == 2
}

test "a step's form closes if another tab changes the steps" {
  tab = open_recipe()
  tab.click("Edit step 1")
  other = open_tab("/")
  for label in ["Recipe", "Edit step 1", "Remove"] { other.click(label) }
  expect tab.count(role(:dialog)) == 0 and words_in(tab) == ["Butter and stir"]
}
