import icons { Icon }
import widgets/dialog
import widgets/shortcuts
import widgets/tooltips
import ./asking
import ./chooser { Chooser }
import ./controls { Controls }
import ./double_click { GuardedMain }
import ./floors { Floors }
import ./help { Help }
import ./play
import ./sound
import ./stage { Stage }
import ./strip { Strip }

var keys = shortcuts.Listener()
var is_choosing = false
var shows_help = false

view Page() {
  <GuardedMain
    class="game dark"
    on.keydown={
      if @keys.press(event, controls.commands) is some(choice) { controls.perform(choice) }
    }
  >
    <Stage key={play.cleft}/>
    <header class="masthead">
      <hgroup>
        <h1>"Snake in the Chimney"</h1>
        <p>"Fill every cell, and leave its head poking out."</p>
      </hgroup>
      <nav>
        <button on.click={@is_choosing = true}><Icon name={icons.mountain_snow}/>"Clefts"</button>
        <button
          class="icon"
          aria-label="How to play"
          data-tip="How to play"
          on.click={@shows_help = true}
        >
          <Icon name={icons.circle_question_mark}/>
        </button>
        <button
          class="icon"
          aria-label="Sound"
          aria-pressed={sound.is_on}
          data-tip="Sound"
          on.click={play.toggle_sound()}
        >
          <Icon name={if sound.is_on { icons.volume_2 } else { icons.volume_x }}/>
        </button>
      </nav>
    </header>
    <div class="panel left">
      <header class="row">
        <h2>{play.cleft.title()}</h2>
        <button class="ghost small end" on.click={await asking.start_over()}>"Start over"</button>
      </header>
      <Controls/>
      if not play.has_settled_a_run {
        <p class="nudge">"Click a golden ring to settle there. Drag to look round."</p>
      }
      <Strip/>
    </div>
    <div class="panel right"><Floors/></div>
    if @is_choosing { <Chooser on.close={@is_choosing = false}/> }
    if @shows_help { <Help on.close={@shows_help = false}/> }
    <dialog.ConfirmDialog/>
    <tooltips.Tooltips popup_class="tip" delay={700ms}/>
  </GuardedMain>
}
