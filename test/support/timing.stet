// Stops the script if the work takes over ten seconds.
pub fn expect_quick<E>(name: Str, work: fn() fails E) fails E {
  start = Clock.monotonic()
  work()
  elapsed = Clock.monotonic() - start

  // An optimized build's panic doesn't print its values.
  Console.print("{name} took {elapsed}")
  if elapsed > 10s { panic("that's too slow") }
}
