// The cavity with its floors pulled apart, so that no cell is hidden. It turns with the main view.
import ./picture/camera { Point, middle_of, reach }
import ./picture/space { Vector, center_of, face_of }
import ./play
import ./rules/grid { Cell }
import ./viewpoint

// A floor is seen at a slant, so it's drawn this much less deep than it is.
const squash = 0.5

table Content | class: Literal {
  empty       | "vacant"
  sealed      | "sealed"
  trying      | "trying"
  chalked     | "chalked"
  filled      | "filled"
}

live middle = middle_of(play.board.cavity)
live radius = max(reach(play.board.cavity, @middle), 2.3)
live heights = Set.of(play.board.cavity.cells.map(cell => cell.z)).keys().sorted()

fn content_of(cell: Cell) -> Content {
  if play.board.settled.has(cell) { return :filled }
  if play.sealed.has(cell) { return :sealed }
  run = play.choices.offered else return :empty
  if not run.cubes.any(cube => cube.cell == cell) { return :empty }
  match run.fit {
    :open => :trying
    :chalked => :chalked
    :blocked => :empty
  }
}

fn flatten(point: Vector) -> Point {
  offset = point - @middle
  Point { x: offset.dot(viewpoint.angle.right()), y: -offset.dot(viewpoint.angle.ahead()) * squash }
}

fn svg_points(points: [Vector]) -> Text {
  points.map(flatten).map(point => "{point.x.to_fixed(3)},{point.y.to_fixed(3)}").join(" ")
}

pub view Floors() {
  <section aria-label="Floors">
    <h3 class="caption">"Floor by floor"</h3>
    <ol>
      for z in @heights.reversed() { <Floor z={z}/> }
    </ol>
  </section>
}

view Floor(z: Int) {
  live cells = play.board.cavity.cells.keys().filter(cell => cell.z == z)
  live open_count = @cells.count(cell => content_of(cell) is :empty | :trying | :chalked)
  live sealed_count = play.sealed.count(cell => cell.z == z)

  // The picture is high enough for this floor at any angle, so the list keeps still as it turns.
  live center = average(@cells)
  live half_height =
    ((@cells.map(cell => (center_of(cell) - @center).length()).max() else 0.0) + 0.75) * squash

  <li>
    <svg
      aria-hidden="true"
      viewBox="{-@radius} {flatten(@center).y - @half_height} {@radius * 2.0} {@half_height * 2.0}"
    >
      for i, cell in @cells key i {
        <polygon
          class={content_of(cell).class}
          points={svg_points(face_of(cell, :down).corners())}
        />
      }
      <Body z={z}/>
    </svg>
    <p class="count">
      if @open_count > 0 { "{@open_count} open" } else if @sealed_count == 0 { "full" }
      if @sealed_count > 0 { " " <strong>"{@sealed_count} sealed"</strong> }
    </p>
  </li>
}

fn average(cells: [Cell]) -> Vector {
  var total = Vector {}
  for cell in cells { total += center_of(cell) }
  total / F64(max(cells.size, 1))
}

// The line that the settled cubes take across one floor, with a dot on the last of them.
view Body(z: Int) {
  settled = play.board.settled

  for i in 1..settled.size {
    if settled[i - 1].z == z and settled[i].z == z {
      <polyline points={svg_points([center_of(settled[i - 1]), center_of(settled[i])])}/>
    }
  }
  if play.board.tip().z == z {
    tip = flatten(center_of(play.board.tip()))
    <circle cx={tip.x} cy={tip.y} r="0.17"/>
  }
}
