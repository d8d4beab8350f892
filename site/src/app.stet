import ./rules/shops { Shop }
import ./state/autoplay  // Nothing calls this. Its tasks start with the page.
import ./state/controls
import ./state/play
import ./state/timer
import ./views/board { Board }
import ./views/masthead { Masthead }
import ./views/menu { Menu }
import ./views/pause { PauseDialog }
import ./views/shopfront { Shopfront }
import ./views/street { Rain, Street }
import ./views/tray { DemoTray, Tray }
import ./views/verdict { Verdict }

view Page() {
  <main
    id={controls.street_id}
    tabindex="-1"
    class="dark street {play.spotlight?.name else "nobody"}"
    class.demo={play.is_demo}
    on.keydown={controls.press_key(event)}
  >
    <Street/>
    <Board/>
    <Rain/>
    if play.is_demo {
      <Menu/>
      <DemoTray/>
    } else {
      <Masthead/>
      for shop in Shop.all { <Shopfront shop={shop}/> }
      if play.game.ending is some(ending) { <Verdict ending={ending}/> } else { <Tray/> }
    }
    if timer.is_paused { <PauseDialog/> }
  </main>
}
