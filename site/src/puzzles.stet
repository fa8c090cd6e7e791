// Each dish's room and recipe, with a layout that serves it. Room.from_plan explains the plans.
import ./rules/grid { Cell, Direction }
import ./rules/puzzle { Puzzle }
import ./rules/scene { Step }
import ./rules/unit { Kind, Side, Unit }

fn step(words: Str, station: Kind, open: [Kind]) -> Step { Step { words, station, open } }

fn at(kind: Kind, x: Int, y: Int, facing: Direction, hinge: Side = :left) -> Unit {
  Unit { kind, corner: Cell { x, y }, facing, hinge }
}

pub const toast = Puzzle {
  plan: """
    #######
    #.....#
    #.....#
    #....##
    ###@###
    """,
  steps: [
    step("Find the bread", :worktop, [:cupboard]),
    step("Butter it to the edges", :worktop, [:fridge]),
  ],
  fixed: [:fridge, :worktop],
  answer: [
    at(:fridge, 1, 1, :south, hinge: :right),
    at(:worktop, 3, 1, :south),
    at(:cupboard, 4, 1, :south, hinge: :right),
  ],
}

pub const souffle = Puzzle {
  plan: """
    ######
    ##...#
    #....#
    ##..##
    ##@###
    """,
  steps: [
    step("Whisk the eggs", :worktop, [:fridge]),
    step("Straight from the cold to the heat", :worktop, [:fridge, :oven]),
  ],
  answer: [
    at(:worktop, 2, 1, :south),
    at(:fridge, 3, 1, :south, hinge: :right),
    at(:oven, 3, 3, :west, hinge: :right),
  ],
}

pub const pancakes = Puzzle {
  plan: """
    ######
    ##.###
    #....@
    #....#
    ######
    """,
  steps: [
    step("Sift the flour", :hob, [:cupboard]),
    step("Beat in the milk", :hob, [:fridge]),
    step("Keep the stack warm", :hob, [:oven]),
  ],
  answer: [
    at(:hob, 3, 3, :north),
    at(:cupboard, 2, 1, :south),
    at(:fridge, 2, 3, :north, hinge: :right),
    at(:oven, 4, 3, :north),
  ],
}

pub const soup = Puzzle {
  plan: """
    ######
    #..#.@
    #....#
    #....#
    ##..##
    ######
    """,
  steps: [
    step("Peel the tomatoes", :sink, [:drawers]),
    step("Soften them in butter", :hob, [:fridge]),
    step("Season, stir and taste", :hob, [:drawers, :cupboard]),
  ],
  fixed: [:sink],
  answer: [
    at(:sink, 1, 1, :east),
    at(:hob, 2, 1, :south),
    at(:drawers, 1, 3, :east),
    at(:fridge, 2, 4, :north),
    at(:cupboard, 4, 3, :west, hinge: :right),
  ],
}

pub const fish_pie = Puzzle {
  plan: """
    #######
    @.....#
    #.....#
    #.#...#
    #######
    """,
  steps: [
    step("Poach the haddock", :hob, [:fridge]),
    step("Mash the potatoes", :worktop, [:drawers]),
    step("Grate the cheese on, and bake", :worktop, [:fridge, :oven]),
  ],
  fixed: [:cat],
  answer: [
    at(:cat, 3, 2, :south),
    at(:worktop, 5, 1, :west),
    at(:hob, 2, 2, :north),
    at(:fridge, 1, 2, :north, hinge: :right),
    at(:oven, 5, 2, :west, hinge: :right),
    at(:drawers, 3, 3, :east),
  ],
}

pub const cake = Puzzle {
  plan: """
    #######
    ###...#
    #.....@
    ##....#
    ###...#
    #######
    """,
  steps: [
    step("Weigh the flour", :worktop, [:larder]),
    step("Cream the butter and sugar", :worktop, [:larder, :fridge]),
    step("Bake until springy", :worktop, [:oven]),
  ],
  answer: [
    at(:larder, 3, 4, :north, hinge: :right),
    at(:worktop, 5, 4, :north),
    at(:fridge, 5, 1, :south, hinge: :right),
    at(:oven, 4, 1, :south),
  ],
}

pub const roast = Puzzle {
  plan: """
    ####.##
    ##....#
    ##..###
    #.....#
    #.....@
    #######
    """,
  steps: [
    step("Scrub the carrots", :sink, [:fridge]),
    step("Baste the joint", :hob, [:oven, :drawers]),
    step("Let the smoke out", :hob, [:oven, :back_door]),
  ],
  fixed: [:back_door, :sink],
  answer: [
    at(:back_door, 4, 0, :south, hinge: :right),
    at(:sink, 2, 2, :east),
    at(:hob, 2, 4, :east),
    at(:oven, 4, 3, :south, hinge: :right),
    at(:fridge, 5, 3, :south, hinge: :right),
    at(:drawers, 2, 1, :east),
  ],
}

pub const alaska = Puzzle {
  plan: """
    #######
    ##....#
    #.....#
    #.#..##
    #....##
    ####@##
    """,
  steps: [
    step("Whip the meringue", :worktop, [:fridge, :cupboard]),
    step("Heap ice cream on the sponge", :worktop, [:freezer, :cupboard]),
    step("Three minutes in the heat", :worktop, [:freezer, :oven]),
    step("Cream on top, and spares on ice", :worktop, [:freezer, :oven, :fridge]),
  ],
  fixed: [:cat],
  answer: [
    at(:cat, 1, 4, :south),
    at(:worktop, 3, 3, :east),
    at(:freezer, 4, 1, :south, hinge: :right),
    at(:fridge, 3, 4, :east),
    at(:oven, 2, 1, :south),
    at(:cupboard, 3, 1, :south),
  ],
}

pub const pizza = Puzzle {
  plan: """
    ########
    ##....##
    #......#
    #......#
    #.#..###
    ####@###
    """,
  steps: [
    step("Knead the dough", :worktop, [:larder]),
    step("Pile on the toppings", :worktop, [:larder, :fridge]),
    step("Slide it onto the stone", :worktop, [:oven]),
    step("Clear up, and find a cold drink", :sink, [:dishwasher, :fridge]),
  ],
  fixed: [:sink],
  answer: [
    at(:sink, 5, 3, :north, hinge: :right),
    at(:larder, 3, 1, :south),
    at(:worktop, 5, 1, :south),
    at(:oven, 1, 2, :east),
    at(:fridge, 3, 4, :east),
    at(:dishwasher, 2, 1, :south),
  ],
}

pub const feast = Puzzle {
  plan: """
    #####.##
    ##.....#
    #......@
    #......#
    ##....##
    #......#
    ########
    """,
  steps: [
    step("Wash a mountain of greens", :sink, [:larder, :fridge]),
    step("Stir four pans at once", :hob, [:drawers]),
    step("Let the smoke out, again", :hob, [:oven, :back_door]),
    step("Serve everything, now", :hob, [:larder, :fridge, :oven, :drawers, :back_door]),
  ],
  fixed: [:back_door, :sink, :cat],
  answer: [
    at(:back_door, 5, 0, :south, hinge: :right),
    at(:sink, 2, 5, :north),
    at(:cat, 2, 1, :south),
    at(:larder, 3, 1, :south),
    at(:hob, 5, 3, :north),
    at(:fridge, 5, 4, :west, hinge: :right),
    at(:oven, 6, 3, :north),
    at(:drawers, 2, 4, :east),
  ],
}
