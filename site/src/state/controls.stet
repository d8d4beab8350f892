// What the pointer and the keys do.
import ../rules/tiling { Patch }
import ./play

// The pointer that's tracing. Any other finger is ignored until it lifts.
var held: Int? = none

pub fn press(pointer: Int, patch: Patch) {
  if @held is some(other) and other != pointer { return }
  @held = pointer
  if patch == play.game.needle {
    play.unpick_to(0)
  } else if play.trace.path.find(patch) is some(index) {
    play.unpick_to(index + 1)
  } else {
    play.add_patch(patch)
  }
}

pub fn is_holding(pointer: Int) -> Bool { @held == pointer }

// A drag brushes many patches by accident, so it heeds only the next one and the one before.
pub fn drag_over(patch: Patch) {
  trail = [play.game.needle] + play.trace.path
  if trail.size >= 2 and patch == trail[trail.size - 2] {
    play.unpick_one()
  } else if play.trace.continuations().has(patch) {
    play.add_patch(patch)
  }
}

pub fn release(pointer: Int) {
  if is_holding(pointer) { @held = none }
}

pub fn press_key(event: KeyEvent) {
  if event.ctrl or event.meta or event.alt { return }
  key = event.key.upper_ascii()
  match key {
    "BACKSPACE" => play.unpick_one()
    "ESCAPE" => play.unpick_to(0)
    _ if key.size == 1 and key[0] is 'A'..='Z' => play.add_letter(key[0])
    else => return
  }

  event.prevent_default()
}
