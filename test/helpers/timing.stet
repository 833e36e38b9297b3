// Takes times and compares them, for the programs in test/.

pub fn time_of<E>(work: fn() fails E) -> Duration fails E {
  start = Clock.monotonic()
  work()
  Clock.monotonic() - start
}

// The least of several times, so that a busy machine won't show in it.
pub fn best_of<E>(tries: Int, take_time: fn() -> Duration fails E) -> Duration fails E {
  List.filled_by(tries, _ => take_time()).min() else panic("give at least one try")
}

// The fault says what it would mean if the time were over its limit.
pub fn check_within(time: Duration, limit: Duration, fault: Str) {
  if time > limit {
    Log.line("{fault}: it took {time}, and the limit was {limit}")
    panic("a time was over its limit")
  }
}
