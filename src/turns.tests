import sim

with Lines = OpenLines.new()

// Joins a line after `delay`, and takes a second over its turn. Returns when that began.
fn take_turn(line: Str, delay: Duration, timeout: Duration = 1m) -> Duration? {
  start = Clock.monotonic()
  _ = tasks.sleep(delay)
  run_in_turn(line, timeout, () => {
    began = Clock.monotonic() - start
    _ = tasks.sleep(1s)
    began
  })
}

test "calls in one line go one at a time, and don't hold up another line" {
  began = tasks.map([("a", 2ms), ("a", 0ms), ("b", 3ms), ("a", 1ms)], ((line, delay)) => {
    take_turn(line, delay)
  })

  expect began == [some(2s), some(0s), some(3ms), some(1s)]
}

test "a call that gives up leaves the others in order" {
  began = tasks.map_index(3, n => take_turn("a", 1ms * n, if n == 1 { 10ms } else { 1m }))
  expect began == [some(0s), none, some(1s)]
}

test "a call that panics gives up its turn" {
  sim.allow_panics(1)
  _ = tasks.isolated(() => run_in_turn("a", 1m, () => { panic("a bug") })) catch _ { none }
  expect take_turn("a", 0s) == 0s
}
