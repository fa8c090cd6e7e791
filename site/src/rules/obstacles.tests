import ./helpers { at, fitted }

const galley = """
  ######
  #....#
  #....#
  #....#
  #@####
  """

const doorway = Cell { x: 1, y: 4 }

fn in_the_way(kitchen: Kitchen, open: [Kind], x: Int, y: Int) -> List<Thing> {
  walk(kitchen, open, doorway, [Cell { x, y }]).in_the_way
}

test "a thing that the cook can walk round isn't in the way" {
  expect in_the_way(fitted(galley, [at(:hob, 2, 3), at(:cat, 2, 2)]), [], 4, 3).is_empty()
}

test "an open door closes a gap that's free while it's shut" {
  kitchen = fitted(galley, [at(:hob, 2, 3), at(:oven, 3, 1), at(:cat, 2, 1)])
  expect in_the_way(kitchen, [], 4, 3).is_empty()
  expect in_the_way(kitchen, [:oven], 4, 3) == [Thing.door(:oven)]
}

test "only the things that would have to move are named" {
  kitchen = fitted(galley, [at(:fridge, 1, 3), at(:oven, 4, 1), at(:hob, 2, 2)])
  expect in_the_way(kitchen, [], 4, 1) == [Thing.unit(:oven), Thing.unit(:fridge)]
  expect in_the_way(fitted(galley, []), [], 0, 2) == [Thing.wall]
}

test "a door hits the wall, a unit or the cook" {
  kitchen = fitted(galley, [at(:oven, 1, 1), at(:fridge, 3, 1), at(:cat, 2, 2)])
  expect bumps(kitchen, [:oven], doorway) == [Bump { door: :oven, against: :wall }]
  expect bumps(kitchen, [:fridge], Cell { x: 3, y: 2 }).map(bump => bump.against)
    == [Thing.unit(:cat), Thing.cook(Cell { x: 3, y: 2 })]
}

test "doors whose arcs cross clash only when both are open" {
  kitchen = fitted(galley, [at(:oven, 2, 1), at(:fridge, 3, 1)])
  expect bumps(kitchen, [:oven], doorway).is_empty()
  expect bumps(kitchen, [:fridge], doorway).is_empty()
  expect bumps(kitchen, [:oven, :fridge], doorway) == [
    Bump { door: :oven, against: :door(:fridge) },
    Bump { door: :fridge, against: :door(:oven) },
  ]
}
