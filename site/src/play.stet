// The game that's on the screen.
import ./rules/choices { Choices }
import ./rules/clefts { Cleft, Level }
import ./rules/game { Game, Move }
import ./rules/grid { Direction }
import ./rules/outlook { Outlook }
import ./rules/pockets
import ./rules/progress { Attempt, Medal, Progress }
import ./saves
import ./sound { Effect }

live saved = saves.saved_progress(on.outside_change: catch_up())

pub var cleft = @saved.progress.latest().cleft
pub var game = @saved.progress.latest().resume()
pub var was_helped = @saved.progress.latest().was_helped

pub live board = @game.board
pub live outlook = Outlook.of(@board)
pub live choices = Choices.of(@board, @game.chalk)
pub live can_settle = @board.can_settle()
pub live sealed = pockets.sealed_cells(@board)
pub live can_go_to_fork = @game.chalk.fork(@board) is not none
pub live is_every_way_chalked = @game.chalk.bars_every_way(@board)

pub live kept_wild_cleft = @saved.progress.wild_cleft()

// A move, and how many cubes it loosened and settled.
pub data Outcome { move: Move, loosened: Int, settled: Int }

// What the last move did. It's none once anything else has changed the game.
pub var last_outcome: Outcome? = none

// Whether any game that's been on the screen, since the page opened, has had a run settled.
pub var has_settled_a_run = not @saved.progress.latest().moves.is_empty()

pub fn medal(level: Level) -> Medal? { @saved.progress.medal(level) }

pub fn open(chosen: Cleft) {
  if chosen == @cleft { return }
  attempt = @saved.progress.attempt_at(chosen)
  show(attempt, attempt.resume())
  save()
}

// Opens a cleft with just its tail in. That drops the `games_at_stake`, so asking.stet asks first.
pub fn begin(fresh: Cleft) {
  untouched = Attempt { cleft: fresh }
  show(untouched, untouched.resume())
  save_change(it => it.record(untouched, is_won: false))
}

pub fn games_at_stake(fresh: Cleft) -> List<Attempt> {
  // A tab that was frozen may have missed another's save.
  @saved.read_again()
  @saved.lost_by(fresh, shown_attempt()).filter(it => it.resume().is_under_way())
}

// Takes up what another tab has done in this cleft, which the next save would otherwise undo.
fn catch_up() {
  attempt = @saved.progress.kept(@cleft) else return
  if attempt == shown_attempt() { return }

  // A save from before there was chalk has none, though it may be the very game that's shown.
  resumed = attempt.resume()
  if Attempt.of(@cleft, resumed, attempt.was_helped) != shown_attempt() { show(attempt, resumed) }
}

fn show(attempt: Attempt, take resumed: Game) {
  @cleft = attempt.cleft
  @game = resumed
  @was_helped = attempt.was_helped
  if not attempt.moves.is_empty() { @has_settled_a_run = true }
  @last_outcome = none
}

fn shown_attempt() -> Attempt { Attempt.of(@cleft, @game, @was_helped) }

fn save() {
  attempt = shown_attempt()
  is_won = @board.is_won()
  save_change(it => it.carry_on(attempt, is_won))

  // If this tab was frozen and missed another's chalk, what's saved now has both.
  catch_up()
}

// The game and the choice of sound are saved apart, but one notice stays until both are saved. So a
// save of either also saves what the other couldn't, here and in `toggle_sound`.
fn save_change(change: pure fn(edit Progress)) {
  sound.save_again()
  @saved.change(change)
}

pub fn toggle_sound() {
  sound.toggle()
  if @saved.has_unsaved { save() }
}

pub fn make(move: Move) {
  before = @board.settled
  @game.play(move)

  // Back to fork can both loosen cubes and settle them, and may end with as many as it began with.
  kept = before.common_prefix(@board.settled).size
  (loosened, settled) = (before.size - kept, @board.settled.size - kept)
  @last_outcome = Outcome { move, loosened, settled }
  if settled > 0 { @has_settled_a_run = true }
  is_help = move is :hint | :rewind
  if is_help { @was_helped = true }
  if is_help or loosened > 0 or settled > 0 { save() }
  sound.play(effect_of(loosened, settled))
}

// Twists in silence, since a hover can come before the click that lets a page make sound.
pub fn aim(direction: Direction) {
  if @board.heading() == direction { return }
  @game.play(:point(direction))
  @last_outcome = none
}

pub fn step_back() {
  if @board.previous_elbow() is some(elbow) { make(:loosen_to(elbow)) }
}

fn effect_of(loosened: Int, settled: Int) -> Effect {
  if loosened > 0 { return :loosen }
  if settled == 0 { return :twist }
  if @outlook == :won { return :win }
  if @outlook.is_stuck() { return :stuck }
  :settle(F64(@board.settled.size) / F64(@board.snake.cube_count()))
}
