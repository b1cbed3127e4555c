import ./samples { board_for, played, two_floors }

fn after(moves: Str) -> Outlook { Outlook.of(played(board_for(two_floors), moves)) }

expect after("") == :fits
expect after("uwn") == :sealed(2)
expect after("nwueswu") == :won
expect Outlook.of(played(board_for("uedswwnuneeuu"), "wne")) == :dead_end
expect after("uwn").is_stuck()
