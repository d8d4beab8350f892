import widgets/dialog { Dialog }
import ../rules/shops { Shop }
import ../state/play
import ../state/session
import ./guide { Guide }

// The dialog hides the street, so it has to say what has changed there.
view Standing() {
  game = play.game

  <p>"This game has been played on in another tab, and has caught up here."</p>
  <p>
    "It’s turn {game.turns.size + 1}, and the {game.mover.title} plays next."
    " The {Shop.noodles.title} is {game.steps_from_home(:noodles).with_noun("step", "steps")} away,"
    " and the {Shop.tea.title} {game.steps_from_home(:tea)}."
  </p>
}

pub view PauseDialog() {
  <Dialog class="panel" aria-label="Paused" on.close={session.resume()}>
    <h2 class="neon">"Paused"</h2>
    <div aria-live="polite">
      if session.has_caught_up { <Standing/> }
    </div>
    if not session.has_caught_up { <Guide/> }
    <footer>
      <button on.click={session.leave()}>"Leave this game"</button>
      <button class="bright" autofocus on.click={session.resume()}>"Resume"</button>
    </footer>
  </Dialog>
}
