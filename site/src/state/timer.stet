// The clock that each turn is played against, and pausing it.

pub var allowed: Duration = 25s
pub var left: Duration = 25s
pub var is_paused = false

// When the time will be up. It's none until the clock starts, and while it's paused.
var deadline: MonotonicTime? = none

pub live seconds_left = @left.ms().ceil_div(1000)
pub live share_left = F64(@left.ms()) / F64(@allowed.ms())
pub live is_urgent = @seconds_left <= 5
pub live has_run_out = @left == 0s

// While the clock runs, `left` is a little out of date. This allows for that, even if a tick is
// late.
pub live surely_left = if @deadline is none { @left } else { max(0s, @left - 500ms) }

pub fn allow(time: Duration) { @allowed = time }

pub fn wind() {
  @left = @allowed
  @deadline = none
}

pub fn pause() {
  update_left()
  @deadline = none
  @is_paused = true
}

pub fn pause_at(time_left: Duration) {
  pause()
  @left = time_left
}

pub fn resume() { @is_paused = false }

// Returns when the time is up.
pub fn count_down() {
  @deadline = Clock.monotonic() + @left
  while @left > 0s {
    await sleep(min(@left, 100ms))
    update_left()
  }
}

fn update_left() {
  if @deadline is some(deadline) { @left = max(0s, deadline - Clock.monotonic()) }
}
