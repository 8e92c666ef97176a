// What the scripts use to check their answers and to time their cases.

pub fn check(holds: Bool) {
  if not holds { panic("wrong answer") }
}

pub fn time_of<E>(run: fn() fails E) -> Duration {
  start = Clock.monotonic()
  run()
  Clock.monotonic() - start
}

pub fn timed<E>(title: Str, run: fn() fails E) { Console.print("{title}: {time_of(run).ms()} ms") }
