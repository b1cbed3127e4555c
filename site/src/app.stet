import widgets/shortcuts
import widgets/tooltips
import ./chain { Chain }
import ./controls { Controls }
import ./floors { Floors }
import ./play
import ./stage { Stage }

var keys = shortcuts.Listener()

view Page() {
  <main
    class="game dark"
    on.keydown={
      if @keys.press(event, controls.commands) is some(choice) { controls.perform(choice) }
    }
  >
    <Stage/>
    <header class="masthead">
      <h1>"Snake in the Chimney"</h1>
      <p>"Fill every cell, and leave its head poking out."</p>
    </header>
    <div class="panel left">
      <h2>{play.cleft.title()}</h2>
      <Controls/>
      <Chain/>
    </div>
    <div class="panel right"><Floors/></div>
    <tooltips.Tooltips delay={700ms}/>
  </main>
}
