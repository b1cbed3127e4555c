// Where a point of the face is drawn. The face goes from -1 to 1, across and down.
pub fn on_the_face(view: Camera, head: Block, x: F64, y: F64) -> Point {
  face = front_of(head, view)
  view.project(face.center + face.across * x + face.along * y)
}
