import ./state/controls
import ./state/play
import ./views/board { Board }
import ./views/tray { Tray }

view Page() {
  <main class="dark street {play.game.mover.name}" on.keydown={controls.press_key(event)}>
    <Board/>
    <Tray/>
  </main>
}
