import ../rules/clefts { Cleft, Level }
import ../rules/grid { Cell }
import ./space { face_of }

test "every level fits the canvas from every side, with its mouth on the snow" {
  cells = Cleft.level(each(Level.all)).solved().cells(Cell { x: 0, y: 0, z: 0 })
  hollow = Cavity.around(cells) else never
  (width, height) = each((340.0, 520.0), (900.0, 800.0))
  pitch = each(0.25, 0.42, 0.65)
  for step in 0..21 {
    camera = Camera.fit(hollow, Angle { yaw: F64(step) * 0.3, pitch }, width, height)
    expect (camera.project(face_of(hollow.mouth, :down).center).y - ground).abs() < 0.001
    for corner in cells.flat_map(cell => face_of(cell, :down).corners()) {
      point = camera.project(corner)
      expect 0.0 < point.x < width and 0.0 < point.y < height
    }
  }
}

test "from the south, east is to the right and north is further away" {
  hollow = Cavity.around([Cell { x: 0, y: 0, z: 0 }]) else never
  camera = Camera.fit(hollow, Angle { yaw: 0.0 }, 800.0, 800.0)
  expect camera.offset(Vector { x: 1.0 }).x > 0.0
  expect camera.offset(Vector { z: 1.0 }).y < camera.offset(Vector { y: 1.0 }).y < 0.0
  expect camera.nearness(Vector { y: 1.0 }) < 0.0 < camera.nearness(Vector { z: 1.0 })
}
