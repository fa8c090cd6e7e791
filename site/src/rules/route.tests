import ./room { Room }

const plan = """
  #######
  #...#.#
  #.#.##.
  #.....#
  #@#####
  """

fn paces_to(goals: [Cell]) -> Int? {
  room = Room.from_plan(plan)
  find_route(room.doorway, goals, room.floor).map(route => route.size - 1)
}

test "the cook takes the shortest way to the nearest goal" {
  expect paces_to([Cell { x: 2, y: 1 }]) == 4
  expect paces_to([Cell { x: 3, y: 1 }, Cell { x: 4, y: 3 }]) == 4
  expect paces_to([Cell { x: 1, y: 4 }]) == 0
}

test "the cook can't pass through a wall or between two corners" {
  expect paces_to([Cell { x: 5, y: 1 }]) is none
  expect paces_to([Cell { x: 6, y: 2 }]) is none
  expect paces_to([]) is none
}

// Each bit says whether one cell of a four by four floor is free. The model lowers each cell's
// distance until it settles.
test "a route is as short as a plain model says" (bits: u16, goal_bits: u16) {
  cells = List.filled_by(16, i => Cell { x: i % 4, y: i / 4 })
  free = cells.filter(cell => ((Int(bits) >> (cell.y * 4 + cell.x)) & 1) == 0)
  var distances = List.filled_by(16, i => if i == 0 { 0 } else { 99 })
  for _ in 0..16 {
    for cell in free {
      i = cell.y * 4 + cell.x
      if cell.x > 0 { distances[i] = min(distances[i], distances[i - 1] + 1) }
      if cell.x < 3 { distances[i] = min(distances[i], distances[i + 1] + 1) }
      if cell.y > 0 { distances[i] = min(distances[i], distances[i - 4] + 1) }
      if cell.y < 3 { distances[i] = min(distances[i], distances[i + 4] + 1) }
    }
  }

  for i, goal in cells {
    expect (find_route(cells[0], [goal], free).map(route => route.size - 1) else 99) == distances[i]
  }

  // With several goals, it leads to the nearest.
  goals = cells.filter(cell => ((Int(goal_bits) >> (cell.y * 4 + cell.x)) & 1) == 1)
  nearest = goals.map(goal => distances[goal.y * 4 + goal.x]).min() else 99
  expect (find_route(cells[0], goals, free).map(route => route.size - 1) else 99) == nearest
}
