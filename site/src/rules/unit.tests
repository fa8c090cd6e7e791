fn sink(facing: Direction, hinge: Side) -> Unit {
  Unit { kind: :sink, corner: Cell { x: 5, y: 5 }, facing, hinge }
}

test "a wide unit lies across the way that it faces" {
  expect sink(:north, :left).cells() == [Cell { x: 5, y: 5 }, Cell { x: 6, y: 5 }]
  expect sink(:west, :left).cells() == [Cell { x: 5, y: 5 }, Cell { x: 5, y: 6 }]
}

test "left and right are those of someone who looks at the unit" {
  expect sink(:south, :left).front() == Cell { x: 5, y: 6 }
  expect sink(:south, :right).front() == Cell { x: 6, y: 6 }
  expect sink(:north, :left).front() == Cell { x: 6, y: 4 }
  expect sink(:east, :left).front() == Cell { x: 6, y: 6 }
  expect sink(:west, :left).front() == Cell { x: 4, y: 5 }
}
