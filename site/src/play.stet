// The game that's on the screen.
import ./rules/clefts { Cleft }

pub var cleft = Cleft.level(:parlor)
pub var game = @cleft.new_game()
