// The hollow in the rock.
import ./grid { Cell }

// The mouth is the cell that opens to the sky, where the head has to end up.
pub type Cavity { pub readonly cells: Set<Cell>, pub readonly mouth: Cell }
  claim @cells.has(@mouth)
  claim every cell in @cells { cell == @mouth or cell.z < @mouth.z }

// Returns none unless the last of the cells is higher than all the others.
pub fn Cavity.around(cells: [Cell]) -> Cavity? {
  mouth = try cells.last()
  if cells.any(cell => cell != mouth and cell.z >= mouth.z) { return none }
  Cavity { cells: Set.of(cells), mouth }
}
