import icons { Icon }
import widgets/shortcuts
import widgets/tooltips
import ./chain { Chain }
import ./chooser { Chooser }
import ./controls { Controls }
import ./floors { Floors }
import ./play
import ./stage { Stage }

var keys = shortcuts.Listener()
var is_choosing = false

view Page() {
  <main
    class="game dark"
    on.keydown={
      if @keys.press(event, controls.commands) is some(choice) { controls.perform(choice) }
    }
  >
    <Stage key={play.cleft}/>
    <header class="masthead">
      <hgroup>
        <h1>"Snake in the Chimney"</h1>
        <p>"Fill every cell, and leave its head poking out."</p>
      </hgroup>
      <nav>
        <button on.click={@is_choosing = true}><Icon name={icons.mountain_snow}/>"Clefts"</button>
      </nav>
    </header>
    <div class="panel left">
      <header class="row">
        <h2>{play.cleft.title()}</h2>
        <button class="ghost small end" on.click={play.start_over()}>"Start over"</button>
      </header>
      <Controls/>
      <Chain/>
    </div>
    <div class="panel right"><Floors/></div>
    if @is_choosing { <Chooser on.close={@is_choosing = false}/> }
    <tooltips.Tooltips delay={700ms}/>
  </main>
}
