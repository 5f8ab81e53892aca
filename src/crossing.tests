test "it agrees with a scan, on functions with plateaus and cliffs" (values: List<i8>, guess: u8) {
  rising = values.sorted().flat_map(value => List.filled(7, F64(value).powi(5)))
  if rising.is_empty() { return }

  var tried = Set<Int>()
  found = find(0, rising.size - 1, Int(guess) % rising.size, at => {
    expect tried.add(at)
    rising[at]
  })

  expect found == rising.count(excess => excess < 0.0)
}

test "a smooth function takes a few calls, and a steep one about twice as many as bisection" {
  var calls = 0
  expect find(1, 1_000_000, 3000, at => {
    calls += 1
    F64(at * at - 4567 * 4567)
  }) == 4567

  expect calls <= 8

  calls = 0
  expect find(1, 1_000_000, 1_000_000, at => {
    calls += 1
    F64(at).powi(40) - 2.0
  }) == 2

  expect calls <= trusted_steps + 2 * 20
}
