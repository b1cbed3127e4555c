// How the next run would fare in each way that's shown. The picture and the panels only color this.
import ./board { Board, fits }
import ./chalk { Chalk, is_open }
import ./grid { Cell, Direction, is_along }

pub type Fit = open | chalked | blocked

// A cube is blocked only if its own cell is, so a blocked run can have open cubes.
pub data Cube { cell: Cell, fit: Fit }

// The next run, if it pointed this way. The panels go by the whole run's `fit`, and the picture
// goes cube by cube. `end` is the cell of its last cube, which its ring marks.
pub data NextRun { way: Direction, fit: Fit, cubes: List<Cube>, end: Cell }

// The next run as it points now, and in each way that it fits. Each of those gets a ring.
pub data Choices { offered: NextRun?, fitting: List<NextRun> }

pub fn Choices.of(board: Board, chalk: Chalk) -> Choices {
  claim result.offered?.way == board.heading()
  claim if result.offered is some(run) { is_true_to(run, board, chalk) }
  claim every way: Direction {
    result.fitting.any(run => run.way == way) == fits(board, way)
  }

  claim every run in result.fitting { is_true_to(run, board, chalk) }

  heading = board.heading() else return Choices { offered: none, fitting: [] }
  Choices {
    offered: NextRun.of(board, chalk, heading),
    fitting: board.openings().map(way => NextRun.of(board, chalk, way)),
  }
}

fn NextRun.of(board: Board, chalk: Chalk, way: Direction) -> NextRun {
  proved require board.has_loose_cubes()
  claim result.way == way and is_true_to(result, board, chalk)

  has_room = board.openings().has(way)
  with_room: Fit = if has_room and chalk.has(board.settled, way) { :chalked } else { :open }
  cells = board.run_toward(way)
  cubes = cells.map(cell => Cube {
    cell,
    fit: if board.obstacle_at(cell) is none { with_room } else { :blocked },
  })

  NextRun {
    way,
    fit: if has_room { with_room } else { :blocked },
    cubes,
    end: cells.last() else never,
  }
}

spec fn is_true_to(run: NextRun, board: Board, chalk: Chalk) -> Bool {
  (run.fit == :blocked) == not fits(board, run.way)
    and (run.fit == :open) == is_open(chalk, board, run.way)
    and is_along(board.tip(), run.way, board.run_size(), run.end)
    and run.cubes.size == board.run_size()
    and every i, cube in run.cubes {
      is_along(board.tip(), run.way, i + 1, cube.cell)
        and (cube.fit == :blocked) == (board.obstacle_at(cube.cell) is not none)
        and (cube.fit == :blocked or (cube.fit == :chalked) == (run.fit == :chalked))
    }
}
