// The strip under the quilt, with the word so far and what to do next.
import icons { Icon }
import ../state/controls
import ../state/play
import ../state/timer

fn advice() -> Text {
  if play.is_sewing { return "Sewing…" }
  if play.is_computers_turn { return "The {play.game.mover.title} is choosing a word…" }
  if timer.has_run_out { return "Out of time. The turn passes." }

  is_empty = play.trace.path.is_empty()
  match play.slip {
    some(:no_such_word(letters)) => "No known word here begins with {letters}."
    some(:dead_end) => "No known word goes that way. Follow the glimmer."
    some(:not_adjoining) if is_empty => "Start on a patch that shares a side with the needle’s."
    some(:not_adjoining) => "Go on through a side of your last patch."
    some(:unfinished) => "That isn’t a whole word yet."
    none if is_empty => "{play.game.mover.title}: tap, drag or type the glimmering letters."
    none if play.trace.finished_move() is none => "Keep following the glimmer."
    none if play.trace.path.last() == play.game.signs.of(play.game.mover) =>
      "That lands on your sign. Sew it!"
    none => "That’s a word. Sew it, or tap its last letter again."
  }
}

fn glimmering_letters() -> Text {
  play.trace.continuations()
    .map(patch => "{Char(play.game.quilt.letter(patch))}")
    .sorted()
    .join(", ")
}

// The computer's word, as it plays itself on the first screen.
pub view DemoTray() {
  <div class="tray" aria-hidden="true"><p class="word neon">{play.trace.letters()}</p></div>
}

view OtherPaths() {
  live count = play.trace.paths_of_word().size

  if @count > 1 {
    <button class="paths" aria-keyshortcuts="ArrowRight" on.click={controls.switch_path()}>
      "{@count} paths" <kbd aria-hidden="true">"→"</kbd>
    </button>
  }
}

pub view Tray() {
  <div class="tray" role="presentation" on.mousedown={controls.keep_focus(event)}>
    <button
      class="unpick"
      aria-label="Unpick a letter"
      disabled={not play.takes_input or play.trace.path.is_empty()}
      on.click={play.unpick_one()}
    >
      <Icon name={icons.delete}/>
    </button>
    <div class="label">
      <span class="word neon" style.--letters={max(1, play.trace.path.size)}>
        {play.trace.letters()}
      </span>
      if not play.is_computers_turn and not play.is_sewing { <OtherPaths/> }
      <span
        role="timer"
        hidden={play.is_computers_turn}
        aria-label="Seconds left"
        class.urgent={timer.is_urgent}
      >
        "{timer.seconds_left}"
      </span>
    </div>
    <button
      class="bright"
      disabled={not play.takes_input or play.trace.finished_move() is none}
      on.click={play.sew()}
    >
      "Sew"
    </button>
    <p role="status">
      <span class="advice">{advice()}</span>
      if not play.trace.continuations().is_empty() {
        <span class="sr-only">" Glimmering: {glimmering_letters()}"</span>
      }
    </p>
  </div>
}
