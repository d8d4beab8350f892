// The title, and how near it is to closing time.
import ../rules/game { turn_limit }
import ../state/play

fn turn_caption() -> Text {
  left = turn_limit - play.game.turns.size
  if play.game.ending is not none { return "The shops are shut" }
  if left == 1 { "Last turn: nearer sign wins" } else { "Closing in {left} turns" }
}

pub view Masthead() {
  <header>
    <hgroup>
      <h1>"Needle on the Endless Quilt"</h1>
      <p class="turns">{turn_caption()}</p>
    </hgroup>
  </header>
}
