// Merges what a tab couldn't save with what other tabs have saved since.
part of progress

// What a tab knows while it can't save. At its last failure the browser had `base`, and the tab
// wanted `unsaved`. Other tabs may have saved since, and the browser now has `stored`. With just
// `stored`, the backlog is empty.
pub data Backlog { base: Progress = Progress(), unsaved: Progress = Progress(), stored: Progress }

// What should be saved once there's room.
pub fn Backlog.merged(self) -> Progress {
  // Each level has the better of its two medals, so no star is lost and none is made up.
  claim every level: Level { has_best_medal(self, result, level) }

  // Each level has this tab's game if it has played there, and otherwise the one that's stored.
  claim every level: Level { has_right_game(self, result, :level(level)) }

  // So has the one place for wild clefts.
  claim if @unsaved.wild_cleft() is some(wild) and @unsaved.has_played_since(@base, wild) {
    has_right_game(self, result, wild)
  } else {
    every cleft: Cleft {
      cleft is :level(_) or result.kept(cleft) == @stored.kept(cleft)
    }
  }

  // An empty backlog changes nothing, not even which game was played last.
  spec is_empty = @base == Progress {} and @unsaved == Progress {}
  claim if is_empty { identical(result, @stored) }

  var merged = copy @stored
  for at, level in Level.all {
    invariant if is_empty { identical(merged, @stored) }
    invariant every other: Level {
      if Int(other) < at {
        has_best_medal(self, merged, other) and has_right_game(self, merged, :level(other))
      } else {
        merged.medal(other) == @stored.medal(other)
          and merged.kept(:level(other)) == @stored.kept(:level(other))
      }
    }

    // The wild clefts' place is left for last.
    invariant every cleft: Cleft {
      cleft is :level(_) or merged.kept(cleft) == @stored.kept(cleft)
    }

    @add_game_to(edit merged, :level(level))
    if @unsaved.medal(level) is some(medal) and merged.medal(level) != :unaided {
      merged.medals[level] = medal
    }
  }

  if @unsaved.wild_cleft() is some(wild) { @add_game_to(edit merged, wild) }
  merged
}

fn Backlog.add_game_to(self, edit merged: Progress, cleft: Cleft) {
  proved require merged.kept(cleft) == @stored.kept(cleft)
  claim has_right_game(self, merged, cleft)
  claim @unsaved.has_played_since(@base, cleft) or identical(merged, old merged)
  claim every level: Level { merged.medal(level) == (old merged).medal(level) }
  claim every other: Cleft {
    merged.kept(other) == (old merged).kept(other)
      or (shares_a_place(cleft, other) and @unsaved.has_played_since(@base, cleft))
  }

  if not @unsaved.has_played_since(@base, cleft) { return }

  // A Start over that couldn't be saved wipes the chalk, unless another tab has played on with it.
  if @stored.has_played_since(@base, cleft) {
    merged.carry_on(@unsaved.attempt_at(cleft), is_won: false)
  } else {
    merged.record(@unsaved.attempt_at(cleft), is_won: false)
  }
}

// A level that has only been opened doesn't count, but a wild cleft that has only been carved does.
fn Progress.has_played_since(self, earlier: Progress, cleft: Cleft) -> Bool {
  match cleft {
    :level(_) => @attempt_at(cleft) != earlier.attempt_at(cleft)
    :wild(_, _) => @kept(cleft) is not none and @kept(cleft) != earlier.kept(cleft)
  }
}

// Another tab's wild game is at stake too, even where one of this tab's would take its place.
pub fn Backlog.lost_by(self, fresh: Cleft, shown: Attempt) -> List<Attempt> {
  lost = @merged().lost_by(fresh, shown)
  hidden = @stored.lost_by(fresh, shown)
    .filter(it => it != shown and not lost.has(it) and @stored.has_played_since(@base, it.cleft))
  lost + hidden
}

spec fn has_best_medal(backlog: Backlog, merged: Progress, level: Level) -> Bool {
  (own, other) = (backlog.unsaved.medal(level), backlog.stored.medal(level))
  (merged.medal(level) == :unaided) == (own == :unaided or other == :unaided)
    and (merged.medal(level) is none) == (own is none and other is none)
}

spec fn has_right_game(backlog: Backlog, merged: Progress, cleft: Cleft) -> Bool {
  (own, other) = (backlog.unsaved.attempt_at(cleft), backlog.stored.attempt_at(cleft))
  game = merged.attempt_at(cleft)
  if not backlog.unsaved.has_played_since(backlog.base, cleft) { return game == other }
  if not backlog.stored.has_played_since(backlog.base, cleft) { return game == own }
  game.moves == own.moves and game.was_helped == own.was_helped and every trail: Text {
    game.chalk.has(trail) == (own.chalk.has(trail) or other.chalk.has(trail))
  }
}
