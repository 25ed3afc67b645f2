// Times a piece of work.

pub fn time<E>(work: fn() fails E) -> Duration fails E {
  start = Clock.monotonic()
  work()
  Clock.monotonic() - start
}

// Times work that does something `count` times, and says how long each took, as in "12.5 ns".
pub fn time_each<E>(count: Int, work: fn() fails E) -> Text fails E {
  nanoseconds = time(work).float_seconds() * 1e9 / F64(count)
  "{nanoseconds.to_fixed(1)} ns"
}
