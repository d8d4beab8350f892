// The title, and how near it is to closing time.
import icons { Icon }
import widgets/tooltips { Tooltips }
import ../rules/game { turn_limit }
import ../state/controls
import ../state/play
import ../state/timer
import ./sound { Sound }

fn turn_caption() -> Text {
  left = turn_limit - play.game.turns.size
  if play.game.ending is not none { return "The shops are shut" }
  if left == 1 { "Last turn: nearer sign wins" } else { "Closing in {left} turns" }
}

pub view Masthead() {
  <header>
    <hgroup>
      <h1>"Needle on the Endless Quilt"</h1>
      <p class="turns">{turn_caption()}</p>
    </hgroup>
    <div class="row" role="presentation" on.mousedown={controls.keep_focus(event)}>
      <Sound/>
      <button
        class="icon"
        aria-label="Pause and rules"
        data-tip="Pause and rules"
        on.click={timer.pause()}
      >
        <Icon name={icons.pause}/>
      </button>
    </div>
  </header>
  <Tooltips/>
}
