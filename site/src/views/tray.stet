// The strip under the quilt, with the word so far and what to do next.
import icons { Icon }
import ../state/controls
import ../state/play
import ../state/timer
import ../state/tracing
import ../state/turn

live refusal: tracing.Slip? = if tracing.slip is none {
  tracing.used_word_traced
} else {
  tracing.slip
}

fn advice() -> Text {
  if turn.is_pulling { return "Pulling back…" }
  if turn.is_running { return "Sewing…" }
  if play.is_computers_turn and tracing.is_aimed {
    return "The {play.game.mover.title} is aiming a pull at its pin…"
  }

  if play.is_computers_turn { return "The {play.game.mover.title} is choosing a word…" }
  if timer.has_run_out { return "Out of time. The turn passes." }

  if @refusal is some(slip) {
    return reason(slip) + if turn.offers_pull { " A pull is on offer." } else { "" }
  }

  if tracing.is_aimed {
    return "Pull to go back to your pin, or unpick to call it off."
  }

  shop = play.game.mover
  match (tracing.has_begun, tracing.landing) {
    (false, _) if turn.offers_pull => "{shop.title}: trace a word, or pull back to your pin."
    (false, _) => "{shop.title}: tap, drag or type the glimmering letters."
    (_, none) if turn.offers_pull => "Keep following the glimmer, or pull back to your pin."
    (_, none) => "Keep following the glimmer."
    (_, some(patch)) if patch == play.game.signs.of(shop) => "That lands on your sign. Sew it!"
    _ if turn.offers_pull => "That’s a word. Sew it, or pull back to your pin."
    else => "That’s a word. Sew it, or tap its last letter again."
  }
}

fn reason(slip: tracing.Slip) -> Text {
  is_empty = tracing.trace.path.is_empty()
  match slip {
    :no_such_word(letters) => "No known word here begins with {letters}."
    :used_up(word) => "{word} has been sewn already."
    :dead_end => "No known word goes that way. Follow the glimmer."
    :not_adjoining if is_empty => "Start on a patch that shares a side with the needle’s."
    :not_adjoining => "Go on through a side of your last patch."
    :unfinished => "That isn’t a whole word yet."
  }
}

fn glimmering_letters() -> Text {
  tracing.trace.continuations()
    .map(patch => "{Char(play.game.quilt.letter(patch))}")
    .sorted()
    .join(", ")
}

// The computer's word, as it plays itself on the first screen.
pub view DemoTray() {
  <div class="tray" aria-hidden="true"><p class="word neon">{tracing.trace.letters()}</p></div>
}

view OtherPaths() {
  live count = tracing.trace.paths_of_word().size

  if @count > 1 {
    <button class="paths" aria-keyshortcuts="ArrowRight" on.click={controls.switch_path()}>
      "{@count} paths" <kbd aria-hidden="true">"→"</kbd>
    </button>
  }
}

view BackToPin() {
  <button class="back" aria-keyshortcuts="ArrowLeft" on.click={controls.aim()}>
    <kbd aria-hidden="true">"←"</kbd> "Back to pin"
  </button>
}

pub view Tray() {
  <div class="tray" role="presentation" on.mousedown={controls.keep_focus(event)}>
    <button
      class="unpick"
      aria-label="Unpick a letter"
      disabled={not turn.takes_input or not tracing.has_begun}
      on.click={controls.unpick_one()}
    >
      <Icon name={icons.delete}/>
    </button>
    <div class="label">
      <span class="word neon" style.--letters={max(1, tracing.trace.path.size)}>
        {tracing.trace.letters()}
      </span>
      if turn.offers_pull { <BackToPin/> }
      if not play.is_computers_turn and not turn.is_running { <OtherPaths/> }
      <span
        role="timer"
        hidden={play.is_computers_turn}
        aria-label="Seconds left"
        class.urgent={timer.is_urgent}
      >
        "{timer.seconds_left}"
      </span>
    </div>
    <button
      class="bright"
      disabled={not turn.takes_input or tracing.landing is none}
      on.click={controls.sew_or_pull()}
    >
      if tracing.is_aimed { "Pull" } else { "Sew" }
    </button>
    <p role="status">
      <span class="advice" class.long={turn.offers_pull and @refusal is not none}>{advice()}</span>
      if not tracing.trace.continuations().is_empty() {
        <span class="sr-only">" Glimmering: {glimmering_letters()}"</span>
      }
    </p>
  </div>
}
