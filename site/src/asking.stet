// The steps that can drop a game, and the question that comes before one is dropped.
import widgets/dialog
import ./play
import ./rules/clefts { Cleft, Level, Roominess }
import ./rules/progress { Attempt }

pub fn start_over() {
  _ = await ask_to_begin(play.cleft, "Start over?", accept: "Yes, start over")
}

// Returns false if the player would rather keep a game.
pub fn carve(roominess: Roominess) -> Bool {
  fresh = Cleft.wild(roominess, u32(Random.below(1 << 32)))
  await ask_to_begin(fresh, "Carve a new wild cleft?", accept: "Yes, carve")
}

// After the last level, the clefts are wild. The one that's kept comes first, or it would be lost.
pub fn open_next() {
  match play.cleft {
    :level(level) if Level.all.get(Int(level) + 1) is some(next) => play.open(:level(next))
    :level(_) if play.kept_wild_cleft is some(kept) => play.open(kept)
    :level(_) => _ = await carve(:roomy)
    :wild(roominess, _) => _ = await carve(roominess)
  }
}

// Begins a cleft afresh, unless the player says no to losing a game that's under way.
fn ask_to_begin(fresh: Cleft, question: Str, accept: Str) -> Bool {
  var agreed = List<Attempt>()

  // Another tab can play while the question shows, and a yes covers only the games that it named.
  loop {
    at_stake = play.games_at_stake(fresh)
    if at_stake.all(attempt => agreed.has(attempt)) { break }
    detail = at_stake.map(describe_loss).join(" ")
    is_yes =
      await dialog.confirm(question, detail, accept, decline: "Keep it", is_destructive: true)
    if not is_yes { return false }
    agreed = at_stake
  }

  play.begin(fresh)
  true
}

fn describe_loss(attempt: Attempt) -> Text {
  lost = attempt.resume()
  filled = "{lost.board.settled.size} of {lost.board.cavity.cells.size} cells"
  chalk = if lost.chalk.is_empty() { "" } else { " Its chalk would go too." }
  "{attempt.cleft.title()} has {filled} filled. That game would be lost.{chalk}"
}
