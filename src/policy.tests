test "the delay doubles until it reaches the cap" {
  delays = List.filled_by(8, failures => Policy {}.delay(failures))
  expect delays == [500ms, 1s, 2s, 4s, 8s, 16s, 30s, 30s]
}

test "the cap wins over a longer base delay" {
  expect Policy { base_delay: 1m, max_delay: 5s }.delay(each(0, 1, 2)) == 5s
}

test "a huge count or cap doesn't overflow" {
  expect Policy {}.delay(100_000) == 30s
  expect Policy { max_delay: forever }.delay(200) == forever
}
