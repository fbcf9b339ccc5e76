test "the delay doubles until it reaches the cap" {
  delays = List.filled_by(8, failures => Policy {}.delay(failures))
  expect delays == [500ms, 1s, 2s, 4s, 8s, 16s, 30s, 30s]
}

test "the cap wins over a longer base delay" {
  expect Policy { base_delay: 1m, max_delay: 5s }.delay(each(0, 1, 2)) == 5s
}

test "a huge count or cap doesn't overflow" {
  expect Policy {}.delay(100_000) == 30s
  expect Policy { max_delay: forever }.delay(200) == forever
}

// Returns the waits, in milliseconds, that enough rolls pick.
fn Policy.picks(self, quick_failures: Size, last_wait: Duration? = none) -> List<Int> {
  waits = List.filled_by(2000, roll => @pick_wait(quick_failures, last_wait, roll).ms())
  Set.of(waits).keys().sorted()
}

fn from_to(first: Int, last: Int) -> List<Int> {
  List.filled_by(last - first + 1, at => first + at)
}

test "any millisecond within the jitter may be picked, and no other" {
  expect Policy { jitter_percent: 20 }.picks(1) == from_to(800, 1200)
  expect Policy { jitter_percent: 50 }.picks(0) == from_to(250, 750)
  expect Policy { jitter_percent: 20, base_delay: 9ms }.picks(0) == [8, 9, 10]
  expect Policy { jitter_percent: 20, base_delay: 4ms }.picks(0) == [4]
}

test "with no jitter, the wait is the usual one, to the microsecond" (roll: Size) {
  expect Policy { base_delay: 1250us }.pick_wait(1, each(none, 1250us), roll) == 2500us
}

test "no pick is over the cap, or under the last wait" {
  expect Policy { jitter_percent: 20, max_delay: 1100ms }.picks(1) == from_to(800, 1100)
  expect Policy { jitter_percent: 20, max_delay: 1s }.picks(5) == from_to(800, 1000)
  expect Policy { jitter_percent: 50 }.picks(1, 700ms) == from_to(700, 1500)
}

test "a program keeps its wait once the usual one has stopped growing" {
  policy = Policy { jitter_percent: 50, max_delay: 1s }
  expect policy.picks(1, 700ms) == from_to(700, 1000)
  expect policy.picks(each(2, 100), 700ms) == [700]
}

test "the jitter of a huge wait doesn't overflow" (roll: Size) {
  longest = Duration.from_ms(Int.max_value())
  policy = Policy { jitter_percent: 50, max_delay: longest }
  expect longest / 2 <= policy.pick_wait(200, none, roll) <= longest
}
