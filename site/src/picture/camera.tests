import ../rules/clefts { Cleft, Level }
import ../rules/grid { Cell }
import ./space { face_of }

test "every level fits its room from every side, with its mouth on the snow and under the top" {
  cells = Cleft.level(each(Level.all)).solved().cells(Cell { x: 0, y: 0, z: 0 })
  hollow = Cavity.around(cells) else never
  room = each(
    Room { left: 15.0, ground: 200.0, width: 310.0, depth: 290.0 },
    Room { left: 15.0, ground: 200.0, width: 870.0, depth: 570.0 },
    Room { left: 345.0, ground: 72.0, width: 484.0, depth: 276.0 },
  )
  pitch = each(0.25, 0.42, 0.65)
  for step in 0..21 {
    camera = Camera.fit(hollow, Angle { yaw: F64(step) * 0.3, pitch }, room)
    expect (camera.project(face_of(hollow.mouth, :down).center).y - room.ground).abs() < 0.001
    for corner in cells.flat_map(
      cell => face_of(cell, :down).corners() + face_of(cell, :up).corners()
    ) {
      point = camera.project(corner)
      expect room.left < point.x < room.left + room.width
        and 0.0 < point.y < room.ground + room.depth
    }
  }
}

test "from the south, east is to the right and north is further away" {
  hollow = Cavity.around([Cell { x: 0, y: 0, z: 0 }]) else never
  camera = Camera.fit(
    hollow,
    Angle { yaw: 0.0 },
    Room { left: 0.0, ground: 200.0, width: 800.0, depth: 600.0 },
  )
  expect camera.offset(Vector { x: 1.0 }).x > 0.0
  expect camera.offset(Vector { z: 1.0 }).y < camera.offset(Vector { y: 1.0 }).y < 0.0
  expect camera.nearness(Vector { y: 1.0 }) < 0.0 < camera.nearness(Vector { z: 1.0 })
}
