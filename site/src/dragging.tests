// Presses and drags around a whole word. These play on quilt 234, where after NOD the Tea House can
// trace CON, and go on to its sign with an E.
import random
import test_tabs { BrowserTab, wait }
import ./helpers { distances, open_game, position_of_patch, quilt, sew, text_of, type_letters }

with test_tabs

const c = "o02"
const o = "o022"
const n = "o0223"
const e = "o02231"

type Pointer = mouse | finger

fn Pointer.press(self, tab: BrowserTab, patch: Str) {
  (x, y) = position_of_patch(tab, patch)
  if self == :finger { return tab.finger_down(quilt(), x, y) }
  tab.point_at(quilt(), x, y)
  tab.pointer_down()
}

fn Pointer.move_to(self, tab: BrowserTab, point: (F64, F64)) {
  (x, y) = point
  if self == :finger { tab.finger_move(quilt(), x, y) } else { tab.point_at(quilt(), x, y) }
}

fn Pointer.lift(self, tab: BrowserTab) {
  if self == :finger { tab.finger_up() } else { tab.pointer_up() }
}

// Presses the first of these patches, moves through the others, and lifts.
fn Pointer.stroke(self, tab: BrowserTab, patches: [Str]) {
  @press(tab, patches[0])
  for patch in patches[1..] { @move_to(tab, position_of_patch(tab, patch)) }
  @lift(tab)
}

fn with_con_dragged(pointer: Pointer) -> BrowserTab {
  tab = open_game(seed: 234)
  sew(tab, "nod")
  pointer.stroke(tab, [c, o, n])
  expect text_of(tab, ".word") == "CON" and distances(tab) == "8 → 9|4 → 1"
  wait(2s)
  tab
}

test "dragging on from a whole word traces the longer one, and a tap then sews that" {
  set_time_limit(120s)
  pointer = each(Pointer.mouse, Pointer.finger)
  tab = with_con_dragged(pointer)
  pointer.stroke(tab, [n, e])
  wait(3s)
  expect text_of(tab, ".word") == "CONE" and distances(tab) == "8 → 10|4 → 0"
  expect text_of(tab, ".advice") == "That lands on your sign. Sew it!"
  pointer.stroke(tab, [e])
  wait(3s)
  expect tab.is_visible("The Tea House wins")
}

test "a drag from the last letter can back up or come back, and only lifting there at once sews" {
  set_time_limit(120s)
  pointer = each(Pointer.mouse, Pointer.finger)
  tab = with_con_dragged(pointer)
  (patches, traced, steps) =
    each(("{n} {o}", "CO", "8|4"), ("{n} {e} {n}", "CON", "8 → 9|4 → 1"), ("{n}", "", "9|1"))
  pointer.stroke(tab, patches.words().list())
  wait(3s)
  expect text_of(tab, ".word") == traced and distances(tab) == steps
}

test "a touch that's interrupted on the last letter sews nothing" {
  tab = with_con_dragged(:finger)
  Pointer.finger.press(tab, n)
  tab.cancel_touch()
  wait(3s)
  expect text_of(tab, ".word") == "CON" and text_of(tab, ".words li") == "NOD"
}

// What can happen between a press and its end.
type Happening = wobble | stray(patch: Text) | leave_quilt | key(Text) | pause

test "of all the ways to press, only a tap on a whole word's last letter sews" {
  set_time_limit(180s)
  pointer = each(Pointer.mouse, Pointer.finger)
  var rng = random.new(each(0..2)), tab = with_con_dragged(pointer)
  patches = [c, o, n, e]
  happenings: List<Happening> = [:wobble, :leave_quilt, :key("backspace"), :key("right"), :pause]
    + patches.map(patch => Happening.stray(patch))

  for _ in 0..20 {
    if text_of(tab, ".word") != "" { tab.press("escape") }
    size = rng.between(2, 4)
    type_letters(tab, "cone".first_bytes(size))
    pressed = patches[if rng.chance(0.7) { size - 1 } else { rng.below(4) }]
    var is_tap = size > 2 and pressed == patches[size - 1]
    (x, y) = position_of_patch(tab, pressed)
    pointer.press(tab, pressed)
    for happening in rng.sample(happenings, rng.between(1, 2)) {
      match happening {
        :wobble => pointer.move_to(tab, (x + 2.0, y))
        :stray(patch) => pointer.move_to(tab, position_of_patch(tab, patch))
        :leave_quilt => pointer.move_to(tab, (1050.0, y))
        :key(key) => tab.press(key)
        :pause => for button in ["Pause and rules", "Resume"] { tab.press_in(button, "enter") }
      }

      is_tap = is_tap and (happening == :wobble or happening == Happening.stray(pressed))
      expect text_of(tab, ".advice") != "Sewing…"
    }

    if rng.chance(0.7) { pointer.move_to(tab, (x, y)) }
    is_interrupted = pointer == :finger and rng.chance(0.3)
    if is_interrupted { tab.cancel_touch() } else { pointer.lift(tab) }
    has_sewn = text_of(tab, ".advice") == "Sewing…"
    expect has_sewn == (is_tap and not is_interrupted)
    if has_sewn {
      tab.close()
      tab = with_con_dragged(pointer)
    }
  }
}
