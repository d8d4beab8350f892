// How the game ended.
import ../rules/game { Ending }
import ../state/play
import ../state/session

fn headline(ending: Ending) -> Text {
  if ending.winner() is some(shop) { "The {shop.title} wins" } else { "A draw" }
}

fn reason(ending: Ending) -> Text {
  game = play.game
  match ending {
    :landed(_) => {
      some(:sewed(move)) = game.turns.last()?.deed else panic("only a word can land")
      "{move.word} brought the needle home on turn {game.turns.size}."
    }
    :nearer_at_closing(shop) => "At closing time its sign was nearer, by {game.steps_from_home(shop)} to {game.steps_from_home(shop.rival())}."
    :level_at_closing => "At closing time both signs were {game.steps_from_home(:tea)} steps away."
  }
}

pub view Verdict(ending: Ending) {
  <section class="verdict panel">
    <div role="alert">
      <h2 class="neon">{headline(ending)}</h2>
      <p>{reason(ending)}</p>
    </div>
    <div class="row">
      <button class="bright" autofocus on.click={session.play_again()}>"Play again"</button>
      <button on.click={session.leave()}>"Change rival"</button>
    </div>
  </section>
}
