import ./helpers { at, fitted, galley, galley_doorway }

test "a door hits the wall, a unit or the cook" {
  kitchen = fitted(galley, [at(:oven, 1, 1), at(:fridge, 3, 1), at(:cat, 2, 2)])
  expect bumps(kitchen, [:oven], galley_doorway) == [Bump { door: :oven, against: :wall }]
  expect bumps(kitchen, [:fridge], Cell { x: 3, y: 2 }).map(bump => bump.against)
    == [Thing.unit(:cat), Thing.cook(Cell { x: 3, y: 2 })]
}

test "doors whose arcs cross clash only when both are open" {
  kitchen = fitted(galley, [at(:oven, 2, 1), at(:fridge, 3, 1)])
  expect bumps(kitchen, [:oven], galley_doorway).is_empty()
  expect bumps(kitchen, [:fridge], galley_doorway).is_empty()
  expect bumps(kitchen, [:oven, :fridge], galley_doorway) == [
    Bump { door: :oven, against: :door(:fridge) },
    Bump { door: :fridge, against: :door(:oven) },
  ]
}
