// Times the runs of the scripts in this folder, and stops those that take too long.

pub type Stopwatch { start: MonotonicTime, limit: Duration? }

pub fn Stopwatch.new(limit: Duration? = none) -> Stopwatch {
  Stopwatch { start: Clock.monotonic(), limit }
}

pub fn Stopwatch.elapsed(self) -> Duration { Clock.monotonic() - @start }

// Panics once the limit has passed. A closure that's given to the map can't call this, since a
// proved one can't look at the clock.
pub fn Stopwatch.check(self) {
  if @limit is some(limit) and @elapsed() > limit { panic("out of time") }
}

// Prints the time so far, and checks it.
pub fn Stopwatch.report(self, name: Str) {
  Console.print("{name}: {@elapsed().ms()} ms")
  @check()
}
