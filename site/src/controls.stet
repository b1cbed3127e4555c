// The buttons and keys that play the game, under the message that says how it's going.
import icons { Icon }
import widgets/shortcuts { Command }
import ./asking
import ./message
import ./play
import ./viewpoint

pub type Action =
  | twist_left
  | twist_right
  | settle
  | step_back
  | back_to_fork
  | rewind
  | hint
  | look_left
  | look_right
  | look_higher
  | look_lower

pub const commands: List<Command<Action>> = [
  Command { id: :twist_left, label: "Twist left", keys: "left" },
  Command { id: :twist_right, label: "Twist right", keys: "right" },
  Command { id: :settle, label: "Settle", keys: "up" },
  Command { id: :step_back, label: "Step back", keys: "down" },
  Command { id: :back_to_fork, label: "Back to fork", keys: "f" },
  Command { id: :rewind, label: "Rewind", keys: "r" },
  Command { id: :hint, label: "Hint", keys: "h" },
  Command { id: :look_left, label: "Look from the left", keys: "a" },
  Command { id: :look_right, label: "Look from the right", keys: "d" },
  Command { id: :look_higher, label: "Look from higher up", keys: "w" },
  Command { id: :look_lower, label: "Look from lower down", keys: "s" },
]

fn is_possible(choice: Action) -> Bool {
  match choice {
    :twist_left | :twist_right => play.outlook != :won
    // A warning already says all that a hint could, and the hint's answer would hide it.
    :hint => play.outlook != :won and not play.outlook.is_stuck()
    :settle => play.can_settle
    :step_back | :rewind => play.outlook != :won and play.board.previous_elbow() is not none
    :back_to_fork => play.can_go_to_fork
    :look_left | :look_right | :look_higher | :look_lower => true
  }
}

pub fn perform(choice: Action) {
  if not is_possible(choice) { return }
  match choice {
    :twist_left => play.make(:twist_back)
    :twist_right => play.make(:twist)
    :settle => play.make(:settle)
    :step_back => play.step_back()
    :back_to_fork => play.make(:back_to_fork)
    :rewind => play.make(:rewind)
    :hint => play.make(:hint)
    :look_left => viewpoint.turn(-0.13, 0.0)
    :look_right => viewpoint.turn(0.13, 0.0)
    :look_higher => viewpoint.turn(0.0, 0.06)
    :look_lower => viewpoint.turn(0.0, -0.06)
  }
}

pub view Controls() {
  <section class="controls" aria-label="Moves" tabindex="-1">
    <p
      role="status"
      class="message"
      class.stuck={play.outlook.is_stuck()}
      class.won={play.outlook == :won}
    >
      {message.text}
    </p>
    if play.outlook == :won { <Victory/> } else { <Moves/> }
  </section>
}

view Victory() {
  <div class="victory">
    if play.was_helped {
      <p class="muted">"Win without a hint or a rewind to earn a star."</p>
    } else {
      <p class="star">"★ No hints, no rewinds"</p>
    }
    <button class="primary" autofocus on.click={await asking.open_next()}>
      "Next cleft"<Icon name={icons.arrow_right}/>
    </button>
  </div>
}

view Moves() {
  <div class="moves">
    <div>
      <MoveButton choice={:twist_left} tip="Swing the loose cubes a quarter turn (←)">
        <Icon name={icons.rotate_ccw}/>
      </MoveButton>
      <MoveButton
        choice={:settle}
        tip="Lay this run in the cleft (↑)"
        class.primary={not play.can_go_to_fork}
      >
        <Icon name={icons.check}/>
      </MoveButton>
      <MoveButton choice={:twist_right} tip="Swing the loose cubes a quarter turn (→)">
        <Icon name={icons.rotate_cw}/>
      </MoveButton>
    </div>
    <div class="by-label">
      <MoveButton choice={:step_back} tip="Loosen the last run (↓)">
        <Icon name={icons.undo_2}/>
      </MoveButton>
      <MoveButton
        choice={:back_to_fork}
        tip="Loosen the chalked runs, and go on while only one way is open (F)"
        class.primary={play.can_go_to_fork}
      >
        <Icon name={icons.split}/>
      </MoveButton>
      <MoveButton choice={:rewind} tip="Go back to the last twist on a solution (R)">
        <Icon name={icons.rewind}/>
      </MoveButton>
      <MoveButton choice={:hint} tip="Twist this elbow the right way (H)">
        <Icon name={icons.lightbulb}/>
      </MoveButton>
    </div>
  </div>
}

view MoveButton(choice: Action, tip: Str, children: view(), ...button) {
  <button disabled={not is_possible(choice)} data-tip={tip} on.click={perform(choice)} ...>
    children()
    {
      commands.first_where(command => command.id == choice)?.label
        else panic("a move has no command")
    }
  </button>
}
