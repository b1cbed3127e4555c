// The chain of cubes, and the one thing that can be done to it: a twist.
import ./grid { Cell, Direction, after_turns, cosine, is_quarter_turn, is_step, opposite, turned }

// How the string passes through a cube. No puzzle has a fold, which puts two cubes in one cell.
pub type Joint = straight | elbow | fold

// The cubes are numbered from 0 at the tail, and `links[i]` leads from cube i to the next.
pub data Snake { links: List<Direction> }

pub fn joint_between(before: Direction, after: Direction) -> Joint {
  claim (result == :straight) == (cosine(before, after) == 1)
  claim (result == :elbow) == (cosine(before, after) == 0)

  if after == before { :straight } else if after == opposite(before) { :fold } else { :elbow }
}

// Whether two snakes have the same straight sections and elbows, in the same order.
pub spec fn is_same_chain(a: Snake, b: Snake) -> Bool {
  a.links.size == b.links.size and every cube in 1..a.links.size {
    joint_between(a.links[cube - 1], a.links[cube])
      == joint_between(b.links[cube - 1], b.links[cube])
  }
}

// Whether `after` is `before` with everything beyond the cube `pivot` swung by a quarter turn,
// about the run that leads to it.
pub spec fn is_twist(before: Snake, pivot: Int, after: Snake) -> Bool {
  0 < pivot <= before.links.size
    and after.links.size == before.links.size
    and (every i in 0..pivot { after.links[i] == before.links[i] })
    and every i in pivot..before.links.size {
      is_quarter_turn(before.links[i], before.links[pivot - 1], after.links[i])
    }
}

// The same, for this many twists in a row.
pub spec fn is_twisted_by(before: Snake, pivot: Int, count: Int, after: Snake) -> Bool {
  0 < pivot <= before.links.size
    and after.links.size == before.links.size
    and (every i in 0..pivot { after.links[i] == before.links[i] })
    and every i in pivot..before.links.size {
      after.links[i] == after_turns(before.links[i], before.links[pivot - 1], count)
    }
}

pub fn Snake.cube_count(self) -> Int { @links.size + 1 }

pub fn Snake.has_fold(self) -> Bool {
  claim result
    == any cube in 1..@links.size { joint_between(@links[cube - 1], @links[cube]) == :fold }

  for cube in 1..@links.size {
    if joint_between(@links[cube - 1], @links[cube]) == :fold { return true }
  }

  false
}

pub fn Snake.is_elbow(self, cube: Int) -> Bool {
  claim result == (0 < cube < @links.size and cosine(@links[cube - 1], @links[cube]) == 0)

  0 < cube < @links.size and joint_between(@links[cube - 1], @links[cube]) == :elbow
}

// The cube that ends the straight run after `cube`. That's the next elbow, or else the head.
pub fn Snake.run_end(self, cube: Int) -> Int {
  require 0 <= cube < @links.size
  claim cube < result <= @links.size
  claim result == @links.size or @is_elbow(result)
  claim every between in cube + 1..result { not @is_elbow(between) }

  for later in cube + 1..@links.size {
    if @is_elbow(later) { return later }
  }

  @links.size
}

// A straight stretch, which swings on the cube `from`. Only the tail's run counts that cube as its
// own.
pub data Run { from: Int, size: Int }

pub fn Snake.runs(self) -> List<Run> {
  var runs = List<Run>(), from = 0
  while from < @links.size {
    end = @run_end(from)
    runs.push(Run { from, size: if from == 0 { end + 1 } else { end - from } })
    from = end
  }

  runs
}

// Where every cube is, if the tail is at `tail`.
pub fn Snake.cells(self, tail: Cell) -> List<Cell> {
  claim result.size == @links.size + 1 and result[0] == tail
  claim every cube, link in @links { is_step(result[cube], link, result[cube + 1]) }

  var cells: List<Cell> = [tail]
  for cube, link in @links { cells.push(cells[cube].step(link)) }
  cells
}

// The snake whose cubes are in these cells.
pub fn Snake.along(route: [Cell]) -> Snake {
  links = List.filled_by(route.size - 1, i => {
    Direction.all.first_where(way => route[i].step(way) == route[i + 1])
      else panic("a gap in the route")
  })

  Snake { links }
}

// Swings everything beyond the cube `pivot` by a quarter turn, about the run that leads to it.
pub fn Snake.twist(edit self, pivot: Int) {
  require 0 < pivot < @links.size
  claim is_same_chain(self, old self)
  claim is_twist(old self, pivot, self)

  axis = @links[pivot - 1]
  for i in pivot..@links.size { @links[i] = turned(@links[i], axis) }
}

// Reads a snake from the first letters of its links, such as "eenwu".
pub fn Snake.parse(letters: Str) -> Snake? {
  var links = List<Direction>()
  for letter in letters.bytes {
    links.push(try Direction.all.first_where(direction => direction.name[0] == letter))
  }

  Snake { links }
}

pub fn Snake.letters(self) -> Text { @links.map(link => link.name.first_bytes(1)).join("") }
