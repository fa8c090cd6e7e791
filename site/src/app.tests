import test_tabs { css, open_tab }

with test_tabs

test "the first dinner shows its room, its units and its recipe" {
  tab = open_tab("/")
  expect tab.count(css(".tile")) == 14
  expect tab.name_of(css("#unit-fridge"))
    == "Fridge, row 1, column 1, facing south, hinge on the left"
  expect tab.name_of(css("#unit-cupboard")) == "Cupboard, in the delivery"
  expect tab.texts(css(".step .needs"))
    == ["Stand at worktop and open cupboard", "Stand at worktop and open fridge"]
}
