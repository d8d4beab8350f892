import widgets/dialog { Dialog }
import ../state/play
import ./guide { Guide }

pub view PauseDialog() {
  <Dialog class="panel" aria-label="Paused" on.close={play.resume()}>
    <h2 class="neon">"Paused"</h2>
    <Guide/>
    <footer>
      <button on.click={play.leave()}>"Leave this game"</button>
      <button class="bright" autofocus on.click={play.resume()}>"Resume"</button>
    </footer>
  </Dialog>
}
