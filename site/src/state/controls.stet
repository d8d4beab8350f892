// What the pointer, the keys and the tray's buttons do. All that a person plays comes through here.
import ../rules/tiling { Patch }
import ./play
import ./progress
import ./timer
import ./tracing
import ./turn
import ./viewpoint

pub const street_id = "street"

// The pointer that's tracing. Any other finger is ignored until it lifts.
var held: Int? = none

// The last letter of a whole word, while the pointer that pressed it has been nowhere else.
var tapped: Patch? = none

// A drag that outlasts its turn mustn't trace for the next player.
task let_go {
  restart on turn.turns_begun

  @held = none
}

// A tap sews only the word that it came down on, and doesn't outlast a pause.
task call_off_tap {
  restart on tracing.trail, timer.is_paused

  @tapped = none
}

// The far end of a long word is too small to aim at, so the quilt leans toward it. But it keeps
// still under a finger, and after a whole word, for long enough to allow a double tap.
task lean {
  run while @held is none and not turn.is_running
  restart on tracing.trail

  await sleep(if tracing.trace.finished_move() is none { 250ms } else { 500ms })
  (width, height) = Window.size()
  steps_in_view = if min(width, height) < 600 { 2 } else { 3 }
  steps_out = if play.is_computers_turn { 0 } else { max(0, tracing.trail.size - steps_in_view) }
  await viewpoint.glide(tracing.trail[steps_out])
}

// Enter belongs to a button while that has the focus. So tracing takes the focus back to the
// street, where Enter sews, and a click on one of the game's buttons leaves it there.
fn take_focus() { Window.focus(street_id) }
pub fn keep_focus(event: PointerEvent) { event.prevent_default() }

pub fn press(pointer: Int, patch: Patch) {
  if not turn.takes_input or (@held is some(other) and other != pointer) { return }
  @held = pointer
  @tapped = if tracing.trace.finished_move()?.landing() == patch { patch } else { none }
  take_focus()
  if patch == play.game.needle {
    tracing.unpick_to(0)
  } else if tracing.trace.path.find(patch) is some(index) {
    tracing.unpick_to(index + 1)
  } else {
    tracing.add_patch(patch)
  }

  progress.note_play()
}

pub fn is_holding(pointer: Int) -> Bool { @held == pointer }

// A drag brushes many patches by accident, so it heeds only the next one and the one before.
pub fn drag_over(under: Patch?) {
  if under != @tapped { @tapped = none }
  patch = under else return
  if not turn.takes_input { return }
  if tracing.trail.get(tracing.trail.size - 2) == patch {
    unpick_one()
  } else if tracing.trace.continuations().has(patch) {
    tracing.add_patch(patch)
    progress.note_play()
  }
}

// `under` is where the pointer lifted. It's none if that's off the quilt, or it was interrupted.
pub fn release(pointer: Int, under: Patch?) {
  if not is_holding(pointer) { return }
  @held = none
  if @tapped.take() is some(patch) and under == patch and turn.takes_input {
    turn.sew()
    progress.note_play()
  }
}

pub fn unpick_one() {
  tracing.unpick_one()
  progress.note_play()
}

pub fn sew_or_pull() {
  turn.sew_or_pull()
  progress.note_play()
}

pub fn switch_path() {
  tracing.switch_path()
  progress.note_play()
  take_focus()
}

pub fn aim() {
  tracing.aim()
  progress.note_play()
  take_focus()
}

pub fn press_key(event: KeyEvent) {
  if not play.is_under_way or event.ctrl or event.meta or event.alt { return }
  key = event.key.upper_ascii()
  if key == "ESCAPE" and not (turn.takes_input and tracing.has_begun) {
    timer.pause()
  } else {
    match key {
      _ if not turn.takes_input => return
      "ENTER" if event.target_is_self and tracing.has_begun => turn.sew_or_pull()
      "ARROWLEFT" if turn.offers_pull => tracing.aim()
      "ARROWRIGHT" => tracing.switch_path()
      "BACKSPACE" => tracing.unpick_one()
      "ESCAPE" => tracing.unpick_to(0)
      _ if key.size == 1 and key[0] is 'A'..='Z' => tracing.add_letter(key[0])
      else => return
    }

    progress.note_play()
  }

  event.prevent_default()
  take_focus()
}
