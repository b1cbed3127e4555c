// The dialog that explains the game.
import icons { Icon }
import widgets/dialog
import widgets/shortcuts
import ./controls

pub view Help(on.close) {
  <dialog.Dialog class="help" aria-label="How to play" on.close={on.close()}>
    <header class="row">
      <h2>"How to play"</h2>
      <button class="ghost icon end" aria-label="Close" on.click={on.close()}>
        <Icon name={icons.x}/>
      </button>
    </header>
    <p>
      "A wooden snake wants to spend the winter in this cleft. Put one of its cubes in every cell, "
      "with its head poking out at the top."
    </p>
    <div class="columns">
      <ul class="wide">
        <li>
          <strong>"Twist. "</strong>
          "The body is straight runs, joined by elbows. Twisting an elbow swings everything beyond it. "
          "The next run is green where it fits, and red where it doesn't."
        </li>
        <li>
          <strong>"Settle. "</strong>
          "Work from the tail up. Click or tap a golden ring to twist and settle in one go."
        </li>
        <li>
          <strong>"Look round. "</strong>
          "Drag the rock to turn it. Each speck of light is an empty cell, and the cube with blue edges "
          "is the elbow that you're twisting."
        </li>
        <li>
          <strong>"Mind the pockets. "</strong>
          "A pink cross marks a cell that the body has sealed off. Go back to the fork, or rewind "
          "to your last twist that was on a solution."
        </li>
        <li>
          <strong>"Read the chalk. "</strong>
          "A run is chalked once you've settled it and met a warning, or once every way on from it is "
          "chalked. Its ring turns white, with a cross. In the strip, a cross marks a chalked run, "
          "and a dot marks an elbow that has another way still open."
        </li>
        <li>
          <strong>"Back to fork "</strong>
          "loosens the chalked runs, and then settles each run that's the only way still open. It "
          "stops at a choice, or one run short of a warning or the win, and leaves that run to you."
        </li>
        <li>
          <strong>"Earn a star "</strong>
          "by winning without a hint or a rewind. Stepping back, chalk and Back to fork are free."
        </li>
      </ul>
      <shortcuts.Sheet commands={controls.commands}/>
    </div>
  </dialog.Dialog>
}
