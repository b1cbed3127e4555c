// Draws the snake's body: wooden cubes, and the string between them.
import browser
import math { tau }
import ../rules/board { Board }
import ../rules/choices { Choices }
import ./camera { Camera }
import ./head { Mood }
import ./ink { Pen, at }
import ./pose { Block }
import ./sight
import ./space { Square, Vector }

table Wood | hue: F64 | saturation: F64 | lightness: F64 {
  maple    | 36.0     | 58.0            | 71.0
  walnut   | 24.0     | 50.0            | 43.0
  birch    | 60.0     | 30.0            | 84.0
  willow   | 125.0    | 24.0            | 58.0
  fitting  | 96.0     | 48.0            | 60.0
  chalked  | 215.0    | 25.0            | 97.0
  blocked  | 4.0      | 72.0            | 58.0
}

const bright_blue = "60 225 255"

type Part = cube(Int) | string_after(Int)

pub fn draw(
  pen: Pen,
  camera: Camera,
  board: Board,
  choices: Choices,
  blocks: [Block],
  mood: Mood,
  time: F64,
) {
  var parts = List<(F64, Part)>()
  for i, block in blocks {
    parts.push((camera.nearness(block.center), :cube(i)))
    if blocks.get(i + 1) is some(next) {
      parts.push((camera.nearness((block.center + next.center) / 2.0), :string_after(i)))
    }
  }

  hidden = sight.hidden_by_each(camera, board, choices, blocks)
  for (_, part) in parts.sorted_by(it => it.0) {
    match part {
      :string_after(i) => {
        is_faint = not hidden[i].is_empty() or not hidden[i + 1].is_empty()
        pen.global_alpha = if is_faint { 0.25 } else { 1.0 }
        draw_string(pen, camera, blocks[i], blocks[i + 1])
        pen.global_alpha = 1.0
      }
      :cube(i) => {
        wood = wood_of(board, choices, i)
        is_head = i == blocks.size - 1
        if not hidden[i].is_empty() {
          draw_see_through(pen, camera, blocks[i], wood)
          pen.global_alpha = 0.3
          if is_head { head.draw(pen, camera, blocks[i], mood, time) }
          pen.global_alpha = 1.0
        }

        // The head and the cubes that are being worked on stay solid wherever they hide nothing.
        if hidden[i].is_empty() or is_head or sight.is_at_work(board, i) {
          ink.around(pen, hidden[i].map(outline => outline.corners()), () => {
            draw_cube(pen, camera, blocks[i], wood)
            if is_head { head.draw(pen, camera, blocks[i], mood, time) }
          })
        }
      }
    }
  }

  if not board.is_won() { draw_bright_edges(pen, camera, blocks[board.pivot()]) }
}

// Each cube of the run that's being twisted shows whether there's room for it.
fn wood_of(board: Board, choices: Choices, cube: Int) -> Wood {
  if choices.offered is some(run) and run.cubes.get(cube - board.settled.size) is some(offered) {
    return match offered.fit {
      :open => :fitting
      :chalked => :chalked
      :blocked => :blocked
    }
  }

  // Light and dark alternate from the head, and the loose cubes are paler than the settled ones.
  from_head = board.snake.links.size - cube
  is_light = from_head % 2 == 0
  if cube > board.pivot() and from_head > 0 {
    return if is_light { :birch } else { :willow }
  }

  if is_light { :maple } else { :walnut }
}

fn draw_string(pen: Pen, camera: Camera, from: Block, to: Block) {
  link = to.center - from.center
  ends = [
    camera.project(from.center + link * (from.size / 2.0)),
    camera.project(to.center - link * (to.size / 2.0)),
  ]
  width = camera.scale * 0.42 * min(from.size, to.size).powi(2)
  ink.line(pen, ends, "#3d2412", width + 2.0)
  ink.line(pen, ends, "#c99a62", width)
}

// The three faces that are turned to the viewer, each with its normal. The first is the end grain.
fn near_faces(camera: Camera, block: Block) -> List<(Square, Vector)> {
  half = block.size / 2.0
  [(0, 1, 2), (1, 0, 2), (2, 0, 1)].map(((out, across, along)) => {
    normal = camera.facing(block.axes[out])
    face = Square {
      center: block.center + normal * half,
      across: block.axes[across] * half,
      along: block.axes[along] * half,
    }

    (face, normal)
  })
}

fn draw_cube(pen: Pen, camera: Camera, block: Block, wood: Wood) {
  for i, (face, normal) in near_faces(camera, block) {
    lightness = wood.lightness * (0.66 + 0.48 * ink.light_on(camera, normal))
    ink.on_square(pen, camera, face, () => draw_face(pen, wood, lightness, is_end_grain: i == 0))
  }
}

// It's little more than its edges, since several may lie one behind another.
fn draw_see_through(pen: Pen, camera: Camera, block: Block, wood: Wood) {
  for (face, _) in near_faces(camera, block) {
    pen.global_alpha = 0.14
    ink.polygon(pen, face.corners().map(it => camera.project(it)), wood.color(wood.lightness))
    pen.close_path()
    pen.global_alpha = 0.5
    ink.stroke(pen, wood.color(wood.lightness + 8.0), 1.0)
  }

  pen.global_alpha = 1.0
}

// These go over all the wood, so the last settled cube is found at a glance.
fn draw_bright_edges(pen: Pen, camera: Camera, block: Block) {
  width = max(camera.scale * 0.04, 2.0)
  for (strength, breadth) in [(0.22, width * 3.0), (1.0, width)] {
    for (face, _) in near_faces(camera, block) {
      ink.outline(pen, face.corners().map(it => camera.project(it)))
      pen.close_path()
      ink.stroke(pen, "rgb({bright_blue} / {strength})", breadth)
    }
  }
}

fn draw_face(pen: Pen, wood: Wood, lightness: F64, is_end_grain: Bool) {
  for (half, shade) in [(1.02, 0.72), (0.93, 1.0)] {
    pen.fill_style = wood.color(lightness * shade)
    pen.begin_path()
    pen.round_rect(-half, -half, half * 2.0, half * 2.0, 0.1)
    pen.fill()
  }

  pen.begin_path()
  for offset in [0.25, 0.52, 0.76] {
    if is_end_grain {
      pen.move_to(offset, 0)
      pen.arc(0, 0, offset, 0, tau)
    } else {
      y = offset * 2.2 - 1.1
      pen.move_to(-0.88, y)
      pen.bezier_curve_to(-0.3, y - 0.2, 0.3, y + offset * 0.3, 0.88, y)
    }
  }

  ink.stroke(pen, wood.color(lightness * 0.92), 0.05)
}

fn Wood.color(self, lightness: F64) -> Text { "hsl({@hue} {@saturation}% {lightness.round()}%)" }
