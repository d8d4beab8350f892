// Presses and drags around a whole word. These play on quilt 234, where after NOD the Tea House can
// trace CON, and go on to its sign with an E.
import test_tabs { BrowserTab, wait }
import ./helpers { distances, open_game, position_of_patch, quilt, sew, text_of }

with test_tabs

const c = "o02"
const o = "o022"
const n = "o0223"
const e = "o02231"

type Pointer = mouse | finger

fn Pointer.press(self, tab: BrowserTab, patch: Str) {
  (x, y) = position_of_patch(tab, patch)
  if self == :finger { return tab.finger_down(quilt(), x, y) }
  tab.point_at(quilt(), x, y)
  tab.pointer_down()
}

fn Pointer.move_to(self, tab: BrowserTab, point: (F64, F64)) {
  (x, y) = point
  if self == :finger { tab.finger_move(quilt(), x, y) } else { tab.point_at(quilt(), x, y) }
}

fn Pointer.lift(self, tab: BrowserTab) {
  if self == :finger { tab.finger_up() } else { tab.pointer_up() }
}

// Presses the first of these patches, moves through the others, and lifts.
fn Pointer.stroke(self, tab: BrowserTab, patches: [Str]) {
  @press(tab, patches[0])
  for patch in patches[1..] { @move_to(tab, position_of_patch(tab, patch)) }
  @lift(tab)
}

fn with_con_dragged(pointer: Pointer) -> BrowserTab {
  tab = open_game(seed: 234)
  sew(tab, "nod")
  pointer.stroke(tab, [c, o, n])
  expect text_of(tab, ".word") == "CON" and distances(tab) == "8 → 9|4 → 1"
  wait(2s)
  tab
}

test "dragging on from a whole word traces the longer one, and a tap then sews that" {
  set_time_limit(120s)
  pointer = each(Pointer.mouse, Pointer.finger)
  tab = with_con_dragged(pointer)
  pointer.stroke(tab, [n, e])
  wait(3s)
  expect text_of(tab, ".word") == "CONE" and distances(tab) == "8 → 10|4 → 0"
  expect text_of(tab, ".advice") == "That lands on your sign. Sew it!"
  pointer.stroke(tab, [e])
  wait(3s)
  expect tab.is_visible("The Tea House wins")
}

test "a drag from the last letter can back up or come back, and only lifting there at once sews" {
  set_time_limit(120s)
  pointer = each(Pointer.mouse, Pointer.finger)
  tab = with_con_dragged(pointer)
  (patches, traced, steps) =
    each(("{n} {o}", "CO", "8|4"), ("{n} {e} {n}", "CON", "8 → 9|4 → 1"), ("{n}", "", "9|1"))
  pointer.stroke(tab, patches.words().list())
  wait(3s)
  expect text_of(tab, ".word") == traced and distances(tab) == steps
}

test "a touch that's interrupted on the last letter sews nothing" {
  tab = with_con_dragged(:finger)
  Pointer.finger.press(tab, n)
  tab.cancel_touch()
  wait(3s)
  expect text_of(tab, ".word") == "CON" and text_of(tab, ".words li") == "NOD"
}
