fn snake(letters: Str) -> Snake { Snake.parse(letters) else panic("not a snake") }

expect Snake.parse("eex") is none
expect snake("ewnsud").links == Direction.all

test "a twist swings everything beyond the elbow, and nothing before it" {
  var twisted = snake("eenneu")
  twisted.twist(2)
  expect twisted.letters() == "eeuues"
}

test "four twists bring the snake back" (
  first: Direction,
  second: Direction,
  rest: List<Direction>,
) {
  start = Snake { links: [first, second] + rest }
  var twisted = copy start
  for _ in 0..4 { twisted.twist(1) }
  expect twisted == start
}

test "a quarter turn agrees with the cross product" (direction: Direction, axis: Direction) {
  result = turned(direction, axis)
  if joint_between(axis, direction) == :elbow {
    expect result.dx == axis.dy * direction.dz - axis.dz * direction.dy
    expect result.dy == axis.dz * direction.dx - axis.dx * direction.dz
    expect result.dz == axis.dx * direction.dy - axis.dy * direction.dx
  } else {
    expect result == direction
  }
}

test "a run ends at the next elbow, or at the head" {
  expect [0, 2, 3].map(cube => snake("eenuuu").run_end(cube)) == [2, 3, 6]
}

test "the cubes follow the links from the tail" {
  cells = snake("enu").cells(Cell { x: 5, y: 0, z: 0 })
  expect cells.map(cell => (cell.x, cell.y, cell.z)) == [(5, 0, 0), (6, 0, 0), (6, 1, 0), (6, 1, 1)]
}

expect snake("eenuuu").runs().map(run => (run.from, run.size)) == [(0, 3), (2, 1), (3, 3)]
