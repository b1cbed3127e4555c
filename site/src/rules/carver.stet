// Makes new puzzles. It stacks floors into a crooked hollow and winds a snake through it. The cells
// that the snake visits become the cavity, so there's always a solution.
import random
import ./grid { Cell }
import ./snake { Snake }

type Side = Int where 2 <= it <= 4
type FloorCount = Int where 1 <= it <= 8

pub data Extent { width: Side, depth: Side, floors: FloorCount }

const hollows_to_try = 20
const wriggles_per_cell = 30

// Returns a snake in the shape that solves its puzzle. A seed always gives the same one.
pub fn carve(extent: Extent, seed: Int) -> Snake {
  var rng = random.new(seed), best = List<Cell>(), fewest_missed = Int.max_value()

  // A cell that's missed turns to rock, and may hang in the air, so it's worth trying again.
  for _ in 0..hollows_to_try {
    hollow = stack_floors(extent, edit rng)
    route = wind_through(hollow, edit rng)
    missed = hollow.count(cell => not route.has(cell))
    if missed < fewest_missed {
      best = route
      fewest_missed = missed
    }

    if missed == 0 { break }
  }

  Snake.along(best.reversed())
}

// Each floor is shifted from the one below it, and may have lost some of its corners.
fn stack_floors(extent: Extent, edit rng: random.Rng) -> List<Cell> {
  var hollow = List<Cell>(), left = 0, front = 0
  for z in 0..extent.floors {
    for x in 0..extent.width {
      for y in 0..extent.depth {
        is_corner = (x == 0 or x == extent.width - 1) and (y == 0 or y == extent.depth - 1)
        if is_corner and rng.chance(0.2) { continue }
        hollow.push(Cell { x: left + x, y: front + y, z })
      }
    }

    if rng.chance(0.6) { left = 1 - left } else { front = 1 - front }
  }

  hollow
}

// Returns a route that goes from the mouth, down a throat, and as far through the hollow as it can.
fn wind_through(hollow: [Cell], edit rng: random.Rng) -> List<Cell> {
  top = hollow.last()?.z else panic("the hollow has no cells")
  entry = rng.choice(hollow.filter(cell => cell.z == top)) else never
  throat = entry.step(:up)
  var route: List<Cell> = [throat.step(:up), throat, entry]
  var best = copy route
  for _ in 0..hollow.size * wriggles_per_cell {
    wriggle(edit route, hollow, edit rng)
    if route[route.size - 1].z == 0 { best = route }
  }

  best
}

// Moves the route's end to a neighbor. If the route has been there, it joins on at that cell and
// runs back along the loop, which gives it a new end.
fn wriggle(edit route: List<Cell>, hollow: [Cell], edit rng: random.Rng) {
  choices = route[route.size - 1].neighbors().filter(cell => hollow.has(cell))
  next = rng.choice(choices) else return
  if route.find(next) is some(at) { route[at + 1..].reverse() } else { route.push(next) }
}
