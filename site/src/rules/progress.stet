// What's kept between visits.
import json { Json }
import ./clefts { Cleft, Level }
import ./game { Game }
import ./grid { Direction }

part backlog

// `moves` has the direction of each run that the player has settled, and `chalk` has the moves that
// lead to each chalked run. Only moves are saved, and they are played again to resume, so nothing
// in storage can put a game in a state that breaks its rules.
pub data Attempt {
  cleft: Cleft,
  moves: List<Direction> = [],
  was_helped: Bool = false,
  chalk: List<Text> = [],
}

pub type Medal = finished | unaided

// The attempt that was played last is at the end of `attempts`.
pub type Progress { attempts: List<Attempt> = [], medals: Map<Level, Medal> = Map() }
pub Progress is Json

pub fn Attempt.of(cleft: Cleft, game: Game, was_helped: Bool) -> Attempt {
  Attempt { cleft, moves: game.board.moves(), was_helped, chalk: game.chalk.trails() }
}

pub fn Attempt.resume(self) -> Game {
  var resumed = @cleft.new_game()
  for direction in @moves {
    if not resumed.board.openings().has(direction) { break }
    resumed.play(:point(direction))
    resumed.play(:settle)
  }

  resumed.recall(@chalk)
  resumed
}

pub fn Progress.new() -> Progress { Progress {} }

pub fn Progress.latest(self) -> Attempt { @attempts.last() else Attempt { cleft: :level(:nook) } }

pub fn Progress.kept(self, cleft: Cleft) -> Attempt? {
  @attempts.first_where(attempt => attempt.cleft == cleft)
}

pub fn Progress.attempt_at(self, cleft: Cleft) -> Attempt {
  claim result.cleft == cleft
  claim if @kept(cleft) is some(attempt) { result == attempt } else { result == Attempt { cleft } }

  @kept(cleft) else Attempt { cleft }
}

pub fn Progress.medal(self, level: Level) -> Medal? { @medals.get(level) }

// The wild cleft that was played last.
pub fn Progress.wild_cleft(self) -> Cleft? {
  @attempts.last_where(attempt => attempt.cleft is :wild(_, _))?.cleft
}

// Each level keeps one attempt, and the wild clefts keep one between them.
pub fn Progress.record(edit self, attempt: Attempt, is_won: Bool) {
  // A medal is never lost or made worse. Only a win changes one, and only its own level's. A new
  // star takes a win without help.
  claim every level: Level {
    is_earned = is_won and attempt.cleft == :level(level)
    had = (old @medals).get(level)
    @medals.has(level) == (had is not none or is_earned)
      and (@medals.get(level) == :unaided)
        == (had == :unaided or (is_earned and not attempt.was_helped))
  }

  // This attempt is the one to resume. No other is lost, unless one wild cleft replaces another.
  claim @latest() == attempt and @kept(attempt.cleft) == attempt
  claim every cleft: Cleft {
    cleft == attempt.cleft
      or (cleft is :wild(_, _) and attempt.cleft is :wild(_, _))
      or @kept(cleft) == (old self).kept(cleft)
  }

  @attempts.retain(other => other.cleft != attempt.cleft)

  // Without this step, the proof takes over a minute.
  prove every cleft: Cleft {
    cleft == attempt.cleft or @kept(cleft) == (old self).kept(cleft)
  }

  if attempt.cleft is :wild(_, _) { @attempts.retain(other => other.cleft is :level(_)) }
  @attempts.push(attempt)
  if is_won and attempt.cleft is :level(level) and @medal(level) != :unaided {
    @medals[level] = if attempt.was_helped { :finished } else { :unaided }
  }
}

// Records an attempt that goes on from the one that's kept, so it mustn't wipe that one's chalk.
pub fn Progress.carry_on(edit self, attempt: Attempt, is_won: Bool) {
  known = Set.of(attempt.chalk)
  missed = @attempt_at(attempt.cleft).chalk.filter(trail => not known.has(trail))
  @record(Attempt { ..attempt, chalk: (attempt.chalk + missed).sorted() }, is_won)
}

// The attempts that would be gone if `fresh` were begun in place of the one that's shown. That one
// may not be kept here, since another tab may have played a different wild cleft.
pub fn Progress.lost_by(self, fresh: Cleft, shown: Attempt) -> List<Attempt> {
  // No attempt that has a move or chalk in it is left out, whether it's shown or kept.
  claim if shares_a_place(shown.cleft, fresh) and has_work(shown) { result.has(shown) }
  claim every other in @attempts {
    if other.cleft != shown.cleft and shares_a_place(other.cleft, fresh) and has_work(other) {
      result.has(other)
    }
  }

  var after = copy self
  after.record(Attempt { cleft: fresh }, is_won: false)
  others = @attempts.filter(attempt => attempt.cleft != shown.cleft)
  ([shown] + others).filter(attempt => after.kept(attempt.cleft) != attempt)
}

spec fn has_work(attempt: Attempt) -> Bool {
  not attempt.moves.is_empty() or not attempt.chalk.is_empty()
}

spec fn shares_a_place(a: Cleft, b: Cleft) -> Bool {
  a == b or (a is :wild(_, _) and b is :wild(_, _))
}
