// Turns a solved snake into a game to play.
import ./board { Board }
import ./cavity { Cavity }
import ./game { Game }
import ./grid { Cell, Direction }
import ./snake { Snake }

const tail = Cell { x: 0, y: 0, z: 0 }

pub fn cavity_of(solved: Snake) -> Cavity? { Cavity.around(solved.cells(tail)) }

// The cavity is the cells that `solved` fills. Returns none if it crosses itself, or if its head
// isn't on top.
pub fn set_up(solved: Snake) -> Game? {
  hollow = try cavity_of(solved)
  var trial = try Board.start(hollow, solved, tail)

  // The first loose run starts somewhere that it fits, which may or may not be right.
  trial.point(try trial.openings().first())
  Game.of(try Board.start(hollow, coiled(trial.snake, beyond: trial.pivot()), tail))
}

// Twists the later elbows so that the snake rears up. The shape that it gets depends only on the
// chain, so it gives nothing away.
fn coiled(shape: Snake, beyond: Int) -> Snake {
  var coil = copy shape
  for elbow in beyond + 1..coil.links.size {
    if not coil.is_elbow(elbow) { continue }
    var twists = List<Snake>()
    for _ in 0..4 {
      coil.twist(elbow)
      twists.push(copy coil)
    }

    coil = copy twists.min_by(it => untidiness(it, elbow)) else never
  }

  coil
}

// Ranks a twist by how often the snake crosses itself up to the end of that run, and then by how
// far the run strays from a point above the tail.
fn untidiness(shape: Snake, elbow: Int) -> (Int, Int, Int) {
  end = shape.run_end(elbow)
  cells = shape.cells(tail)
  crossings = end + 1 - Set.of(cells[..end + 1]).size
  reach =
    cells[end].x.pow(2) + cells[end].y.pow(2) + (cells[end].z - max(shape.links.size / 2, 8)).pow(2)
  (crossings, reach, Int(shape.links[elbow]))
}
