// The puzzles on offer.
import ./carver { Extent }
import ./game { Game }
import ./puzzle
import ./snake { Snake }

// These were picked from the carver's work, from easy to hard. `route` is the only solution, and
// `hue` tints the rock.
pub table Level | title: Str          | hue: F64 | route: Str {
  nook          | "The Nook"          | 215.0    | "wseuenwuu"
  larder        | "Vole's Larder"     | 195.0    | "seenwuwneeuu"
  dip           | "Dipper's Drop"     | 170.0    | "uedswwnuneeuu"
  dogleg        | "The Dogleg"        | 235.0    | "eswwnuuednesuswuu"
  kettle        | "Cold Kettle"       | 205.0    | "nenuseeswwdennueuu"
  stair         | "Stoat's Stair"     | 240.0    | "seenwuwneesuwswnuneseuu"
  letterbox     | "The Letterbox"     | 180.0    | "esuenunwwswddwseeuneuuu"
  parlor        | "Badger's Parlor"   | 225.0    | "nnuwdwssenuseenwunwswseuu"
  flue          | "Crooked Flue"      | 220.0    | "seenwuwneesuenwwsusuwneuwneesuu"
  hourglass     | "The Hourglass"     | 160.0    | "nwwsesueennwswuuennwsdesswwnnusuu"
  cellar        | "Troll's Cellar"    | 250.0    | "swwwnunneuesswnddeswuennessunnessuu"
  chimney       | "The Great Chimney" | 200.0    | "wseennwusesennwusswnwneuuneesswwdwnneesuuu"
}

pub table Roominess | title: Str | extent: Extent {
  snug              | "Snug"     | Extent { width: 3, depth: 2, floors: 2 }
  tall              | "Tall"     | Extent { width: 3, depth: 2, floors: 4 }
  roomy             | "Roomy"    | Extent { width: 3, depth: 3, floors: 3 }
}

pub type Cleft = level(Level) | wild(roominess: Roominess, seed: u32)

pub fn Cleft.title(self) -> Text {
  match self {
    :level(level) => level.title
    :wild(roominess, _) => "A {roominess.name} wild cleft"
  }
}

pub fn Cleft.hue(self) -> F64 {
  match self {
    :level(level) => level.hue
    :wild(_, seed) => 160.0 + F64(seed % 90)
  }
}

pub fn Cleft.solved(self) -> Snake {
  match self {
    :level(level) => Snake.parse(level.route) else panic("a level's route is misspelled")
    :wild(roominess, seed) => carver.carve(roominess.extent, seed)
  }
}

pub fn Cleft.new_game(self) -> Game {
  puzzle.set_up(@solved()) else panic("a cleft has no solution")
}
