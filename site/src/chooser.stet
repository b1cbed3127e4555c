// The dialog in which to choose a cleft.
import browser
import icons { Icon }
import ./asking
import ./double_click { GuardedDialog }
import ./picture/ink
import ./picture/thumbnail
import ./play
import ./rules/clefts { Cleft, Level, Roominess }
import ./rules/puzzle

pub view Chooser(on.close) {
  fn choose(cleft: Cleft) {
    play.open(cleft)
    on.close()
  }

  <GuardedDialog class="chooser" aria-label="Choose a cleft" on.close={on.close()}>
    <header class="row">
      <h2>"Choose a cleft"</h2>
      <button class="ghost icon end" aria-label="Close" on.click={on.close()}>
        <Icon name={icons.x}/>
      </button>
    </header>
    <div class="levels">
      for level in Level.all {
        <LevelCard level={level} on.choose={choose(:level(level))}/>
      }
    </div>
    <div class="row wild">
      <span>"Or carve a new wild cleft:"</span>
      for roominess in Roominess.all {
        <button on.click={if await asking.carve(roominess) { await on.close() }}>
          <Icon name={icons.pickaxe}/>{roominess.title}
        </button>
      }
      if play.kept_wild_cleft is some(kept) and kept != play.cleft {
        <button class="end" on.click={choose(kept)}>"Back to your wild cleft"</button>
      }
    </div>
  </GuardedDialog>
}

view LevelCard(level: Level, on.choose) {
  live hollow = puzzle.cavity_of(Cleft.level(level).solved()) else panic("a level has no mouth")

  live medal = play.medal(level)

  fn paint(canvas: HTMLCanvasElement) {
    // The canvas has no size until the dialog has opened.
    _ = await Window.next_frame()
    pen = ink.fresh_pen(canvas) else return
    (hue, saturation) = if @medal is none { (level.hue, 18.0) } else { (33.0, 56.0) }
    thumbnail.draw(
      pen,
      @hollow,
      F64(canvas.client_width),
      F64(canvas.client_height),
      hue,
      saturation,
    )
  }

  <button class="plain level" class.current={play.cleft == :level(level)} on.click={on.choose()}>
    <canvas aria-hidden="true" on.mount={await paint(element)}></canvas>
    <strong>{level.title}</strong>
    match @medal {
      none => <small>"{@hollow.cells.size} cubes"</small>
      some(:finished) => <small>"Filled"</small>
      some(:unaided) => <small class="star">"★ Filled unaided"</small>
    }
  </button>
}
