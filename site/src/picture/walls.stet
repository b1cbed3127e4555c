// Draws the cavity as a cutaway: the rock on the viewer's side is gone, and the far walls show.
import browser
import math { tau }
import ../rules/cavity { Cavity }
import ../rules/grid { Cell, Direction, opposite }
import ../rules/snake { joint_between }
import ./camera { Camera }
import ./ink { Pen, at, noise }
import ./space { center_of, face_of, unit }

// The rock on one side of a cell.
data Wall { cell: Cell, side: Direction }

pub fn draw(pen: Pen, camera: Camera, hollow: Cavity, hue: F64) {
  buried = hollow.cells.keys().filter(cell => cell != hollow.mouth)
  ground = camera.project(face_of(hollow.mouth, :down).center).y
  draw_drift(pen, camera, hollow.mouth, ground)
  draw_broken_edge(pen, camera, buried, ground, hue)
  walls = buried
    .flat_map(cell => Direction.all.map(side => Wall { cell, side }))
    .filter(wall => not hollow.cells.has(wall.cell.step(wall.side)) and is_far(camera, wall.side))
    .sorted_by(wall => camera.nearness(face_of(wall.cell, wall.side).center))

  // A ledge can hide the cells below it. So the furthest walls are painted last, and then the
  // nearer ones are washed over them, which leaves just the ledges translucent.
  for wall in reverse walls { draw_wall(pen, camera, wall, hue) }
  pen.global_alpha = 0.62
  for wall in walls {
    draw_wall(pen, camera, wall, hue)
    draw_cut_edges(pen, camera, hollow, wall, hue)
  }

  pen.global_alpha = 1.0
}

// Whether a wall on this side of a cell is behind the cell.
fn is_far(camera: Camera, side: Direction) -> Bool { camera.nearness(unit(side)) < 0.0 }

// A pale line shows where a wall would turn a corner into one that has been cut away.
fn draw_cut_edges(pen: Pen, camera: Camera, hollow: Cavity, wall: Wall, hue: F64) {
  for edge in Direction.all {
    if joint_between(wall.side, edge) != :elbow { continue }
    if is_far(camera, side_beyond(hollow, wall, edge)) { continue }
    middle = face_of(wall.cell, wall.side).center + unit(edge) * 0.5
    half = unit(edge).cross(unit(wall.side)) * 0.5
    ink.line(
      pen,
      [camera.project(middle - half), camera.project(middle + half)],
      "hsl({hue} 30% 76%)",
      2.0,
    )
  }
}

// Which way the rock lies from the next wall, across one edge of this one.
fn side_beyond(hollow: Cavity, wall: Wall, edge: Direction) -> Direction {
  next = wall.cell.step(edge)
  if not hollow.cells.has(next) { return edge }
  if hollow.cells.has(next.step(wall.side)) { opposite(edge) } else { wall.side }
}

// Snow is heaped behind the mouth.
fn draw_drift(pen: Pen, camera: Camera, mouth: Cell, ground: F64) {
  x = camera.project(center_of(mouth)).x
  heap = List.filled_by(41, i => {
    across = F64(i - 20) / 20.0
    at(
      x + across * 3.0 * camera.scale,
      ground - (0.42 * camera.scale + 8.0) * (1.0 - across * across).powi(3),
    )
  })

  ink.polygon(pen, heap, "#f1f5ff")
}

fn draw_wall(pen: Pen, camera: Camera, wall: Wall, hue: F64) {
  seed = seed_of(wall.cell) + Int(wall.side)
  lightness = 22.0 + 30.0 * ink.light_on(camera, -unit(wall.side)) + 4.0 * noise(seed, 0)
  ink.on_square(pen, camera, face_of(wall.cell, wall.side), () => {
    pen.fill_style = "hsl({hue} 20% {lightness - 9.0}%)"
    pen.fill_rect(-1.0, -1.0, 2.0, 2.0)
    pen.fill_style = "hsl({hue} 17% {lightness}%)"
    pen.begin_path()
    pen.round_rect(-0.96, -0.96, 1.92, 1.92, 0.14)
    pen.fill()
    crack = List.filled_by(
      3,
      i => at(
        F64(i) * 0.35 - noise(seed, 1) * 0.8,
        noise(seed, 2) + noise(seed, i + 3) * 0.3 - 0.7,
      ),
    )
    ink.line(pen, crack, "hsl({hue} 18% {lightness - 4.0}%)", 0.04)
  })
}

// The rock is chipped away round the cavity, in steps that get darker as they go deeper.
fn draw_broken_edge(pen: Pen, camera: Camera, cells: [Cell], ground: F64, hue: F64) {
  for step, (radius, lightness) in [(1.32, 21), (1.14, 12), (0.97, 7)] {
    for cell in cells {
      center = camera.project(center_of(cell))
      chip = List.filled_by(8, corner => {
        turn = (F64(corner) + noise(seed_of(cell), step)) * tau / 8.0
        reach = radius * (0.9 + 0.2 * noise(seed_of(cell), corner)) * camera.scale
        at(center.x + turn.cos() * reach, max(center.y + turn.sin() * reach, ground + 18.0))
      })

      ink.polygon(pen, chip, "hsl({hue} 20% {lightness}%)")
    }
  }
}

fn seed_of(cell: Cell) -> Int { cell.x * 7 + cell.y * 61 + cell.z * 523 }
