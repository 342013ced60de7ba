// How the scripts in test/ and slow/ check their answers and their times. A wrong answer or a call
// that's over its limit panics, which fails the script.

// For work whose time is only printed.
pub const no_limit = Duration.from_ms(Int.max_value())

// What NOTES.md means by "a few seconds".
pub const few_seconds = 5s

pub fn check(is_right: Bool, what: Str) {
  if not is_right { panic("wrong: {what}") }
}

// Does the work, and prints how long it took.
pub fn timed<E>(what: Str, limit: Duration, work: fn() fails E) fails E {
  start = Clock.monotonic()
  work()
  took = Clock.monotonic() - start
  Console.print("{took.ms().with_commas().pad_start(7)} ms  {what}")
  if took > limit { panic("too slow: {what}") }
}

// Times work that says whether it got the right answer.
pub fn timed_check<E>(what: Str, limit: Duration, work: fn() -> Bool fails E) fails E {
  timed(what, limit, () => check(work(), what))
}

// Times many calls against one limit, and stops as soon as that has passed.
pub fn timed_each<E>(what: Str, limit: Duration, calls: Int, call: fn(Int) fails E) fails E {
  deadline = Clock.monotonic() + limit
  timed(what, no_limit, () => {
    for nth in 0..calls {
      call(nth)
      if Clock.monotonic() > deadline { panic("too slow: {what}, after {nth + 1} calls") }
    }
  })
}

// Returns the number that the script was given, if any.
pub fn number_argument() -> Int? {
  match Env.args() {
    [] => none
    [number, ..] => number.to_int() else panic("the argument should be a whole number")
  }
}
