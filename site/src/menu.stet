// The ten dinners, from the easiest to the hardest.
import json { Json }
import ./puzzles
import ./rules/design { Design }
import ./rules/puzzle { Puzzle }

pub table Dish | title: Str {
  toast        | "Midnight Toast"
  souffle      | "Cheese Soufflé"
  pancakes     | "Pancakes"
  soup         | "Tomato Soup"
  fish_pie     | "Fish Pie"
  cake         | "Birthday Cake"
  roast        | "Sunday Roast"
  alaska       | "Baked Alaska"
  pizza        | "Pizza Night"
  feast        | "The Feast"
}

pub Dish is Json

// Anything that can be opened from the menu. The player's own dinners have all been finished.
pub type Pick = dish(Dish) | own(Design) | draft
pub Pick is Json

pub fn Pick.title(self) -> Text {
  match self {
    :dish(dish) => dish.title
    :own(dinner) => dinner.title
    :draft => "Your draft"
  }
}

// It's none for the draft, which has no chef yet.
pub fn Pick.puzzle(self) -> Puzzle? {
  match self {
    :dish(dish) => dish.puzzle()
    :own(dinner) => dinner.puzzle()
    :draft => none
  }
}

pub fn Dish.number(self) -> Int { Int(self) + 1 }

pub fn Dish.next(self) -> Dish? { Dish.all.get(Int(self) + 1) }

pub fn Dish.puzzle(self) -> Puzzle {
  match self {
    :toast => puzzles.toast
    :souffle => puzzles.souffle
    :pancakes => puzzles.pancakes
    :soup => puzzles.soup
    :fish_pie => puzzles.fish_pie
    :cake => puzzles.cake
    :roast => puzzles.roast
    :alaska => puzzles.alaska
    :pizza => puzzles.pizza
    :feast => puzzles.feast
  }
}

pub table tip_for(dish: Dish) -> Str {
  :toast    => "Drag the cupboard into the kitchen, and press Cook. If a door hits something, pick its unit and flip the hinge."
  :souffle  => "A soufflé can't wait while you shut the fridge to open the oven. Keep their arcs apart, and off the cook's toes."
  :pancakes => "There's no room for three separate arcs. Doors that are never open together can share the floor."
  :soup     => "The sink is plumbed in, but its basin can swap ends. Drawers slide straight out, and are reached from beside or in front."
  :fish_pie => "The cat has smelled fish, and won't be moved. Remember that an open door is one more thing to walk round."
  :cake     => "The larder came with the house. Its door is twice as wide as any other, so place it first."
  :roast    => "There will be smoke. The back door stays where it is, but you can hang it from either side."
  :alaska   => "Ice cream goes from the freezer to the oven at a run, with the fridge open for the cream."
  :pizza    => "Six units, two places to stand, and somebody has to do the dishes."
  :feast    => "Everyone is coming, and they're early. Every door must open."
}
