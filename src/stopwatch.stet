// Measures how long the scheduler has been running, without the time for which it was suspended or
// stuck. Helpers can't be sent anything or heard in that time, so it mustn't count against them.

// The stopwatch has to be read this often, since it takes a much longer gap for a pause.
pub const tick = 100ms

pub type Stopwatch { last_read: MonotonicTime, total: Duration = 0s }

pub fn Stopwatch.new() -> Stopwatch { Stopwatch { last_read: Clock.monotonic() } }

pub fn Stopwatch.elapsed(edit self) -> Duration {
  now = Clock.monotonic()
  @total += min(now - @last_read, tick * 2)
  @last_read = now
  @total
}
