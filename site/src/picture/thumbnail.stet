// Draws a small solid cast of a cavity, for the list of clefts.
import browser
import ../rules/cavity { Cavity }
import ../rules/grid { Direction }
import ./camera { Camera, first_angle }
import ./ink { Pen }
import ./space { center_of, face_of, unit }

pub fn draw(pen: Pen, hollow: Cavity, width: F64, height: F64, hue: F64, saturation: F64) {
  camera = Camera.centered(hollow, first_angle(hollow), width, height)
  for cell in hollow.cells.keys().sorted_by(it => camera.nearness(center_of(it))) {
    for side in Direction.all.filter(it => camera.nearness(unit(it)) > 0.0) {
      corners = face_of(cell, side).corners().map(corner => camera.project(corner))
      ink.polygon(
        pen,
        corners,
        "hsl({hue} {saturation}% {34.0 + 36.0 * ink.light_on(camera, unit(side))}%)",
      )
      pen.close_path()
      ink.stroke(pen, "rgb(0 0 0 / 0.3)", 0.8)
    }
  }
}
