pub fn prefers_stillness() -> Bool { Window.matches_media("(prefers-reduced-motion: reduce)") }

// Calls `step` on each frame, with how far the animation had got and has now got, from 0 to 1.
pub fn animate(time: Duration, step: fn(F64, F64), longest_gap: Duration = 250ms) {
  var done = 0.0, last_frame = await Window.next_frame()

  // A jump takes just as long, since the needle's run keeps late keys out of the next turn.
  if prefers_stillness() {
    step(0.0, 1.0)
    return await sleep(time)
  }

  while done < 1.0 {
    now = await Window.next_frame()

    // A hidden tab gets no frames, so a long gap counts as a short one.
    next = min(1.0, done + min(now - last_frame, F64(longest_gap.ms())) / F64(time.ms()))
    step(done, next)
    (done, last_frame) = (next, now)
  }
}

// What part of the remaining way a step has to cover, so as to start and stop gently.
pub fn eased_share(from: F64, to: F64) -> F64 {
  if ease(to) >= 1.0 { 1.0 } else { (ease(to) - ease(from)) / (1.0 - ease(from)) }
}

pub fn ease(done: F64) -> F64 { done * done * (3.0 - 2.0 * done) }
