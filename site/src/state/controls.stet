// What the pointer, the keys and the tray's buttons do. All that a person plays comes through here.
import ../rules/tiling { Patch }
import ./play
import ./progress
import ./timer
import ./viewpoint

pub const street_id = "street"

// The pointer that's tracing. Any other finger is ignored until it lifts.
var held: Int? = none

// The last letter of a whole word, while the pointer that pressed it has been nowhere else.
var tapped: Patch? = none

// A drag that outlasts its turn mustn't trace for the next player.
task let_go {
  restart on play.turns_begun

  @held = none
}

// A tap sews only the word that it came down on, and doesn't outlast a pause.
task call_off_tap {
  restart on play.trail, timer.is_paused

  @tapped = none
}

// The far end of a long word is too small to aim at, so the quilt leans toward it. But it keeps
// still under a finger, and after a whole word, for long enough to allow a double tap.
task lean {
  run while @held is none and not play.is_running
  restart on play.trail

  await sleep(if play.trace.finished_move() is none { 250ms } else { 500ms })
  (width, height) = Window.size()
  steps_in_view = if min(width, height) < 600 { 2 } else { 3 }
  steps_out = if play.is_computers_turn { 0 } else { max(0, play.trail.size - steps_in_view) }
  await viewpoint.glide(play.trail[steps_out])
}

// Enter belongs to a button while that has the focus. So tracing takes the focus back to the
// street, where Enter sews, and a click on one of the game's buttons leaves it there.
fn take_focus() { Window.focus(street_id) }
pub fn keep_focus(event: PointerEvent) { event.prevent_default() }

pub fn press(pointer: Int, patch: Patch) {
  if not play.takes_input or (@held is some(other) and other != pointer) { return }
  @held = pointer
  @tapped = if play.trace.finished_move()?.landing() == patch { patch } else { none }
  take_focus()
  if patch == play.game.needle {
    play.unpick_to(0)
  } else if play.trace.path.find(patch) is some(index) {
    play.unpick_to(index + 1)
  } else {
    play.add_patch(patch)
  }

  progress.note_play()
}

pub fn is_holding(pointer: Int) -> Bool { @held == pointer }

// A drag brushes many patches by accident, so it heeds only the next one and the one before.
pub fn drag_over(under: Patch?) {
  if under != @tapped { @tapped = none }
  patch = under else return
  if not play.takes_input { return }
  if play.trail.get(play.trail.size - 2) == patch {
    unpick_one()
  } else if play.trace.continuations().has(patch) {
    play.add_patch(patch)
    progress.note_play()
  }
}

// `under` is where the pointer lifted. It's none if that's off the quilt, or it was interrupted.
pub fn release(pointer: Int, under: Patch?) {
  if not is_holding(pointer) { return }
  @held = none
  if @tapped.take() is some(patch) and under == patch and play.takes_input {
    play.sew()
    progress.note_play()
  }
}

pub fn unpick_one() {
  play.unpick_one()
  progress.note_play()
}

pub fn sew_or_pull() {
  play.sew_or_pull()
  progress.note_play()
}

pub fn switch_path() {
  play.switch_path()
  progress.note_play()
  take_focus()
}

pub fn aim() {
  play.aim()
  progress.note_play()
  take_focus()
}

pub fn press_key(event: KeyEvent) {
  if not play.is_under_way or event.ctrl or event.meta or event.alt { return }
  key = event.key.upper_ascii()
  if key == "ESCAPE" and not (play.takes_input and play.has_begun) {
    timer.pause()
  } else {
    match key {
      _ if not play.takes_input => return
      "ENTER" if event.target_is_self and play.has_begun => play.sew_or_pull()
      "ARROWLEFT" if play.offers_pull => play.aim()
      "ARROWRIGHT" => play.switch_path()
      "BACKSPACE" => play.unpick_one()
      "ESCAPE" => play.unpick_to(0)
      _ if key.size == 1 and key[0] is 'A'..='Z' => play.add_letter(key[0])
      else => return
    }

    progress.note_play()
  }

  event.prevent_default()
  take_focus()
}
