import ./helpers { between, number, small }

// The known records: 27 first falls below itself at step 96, 703 at 132, and 10,087 at 171.
test "finds the numbers that hold the records" {
  expect find_in(between(-30, 30), 95).map(n => small(n)) == [27]
  expect find_in(between(-30, 702), 96) == []
  expect find_in(between(1, 703), 131).map(n => small(n)) == [703]
  expect find_in(between(1, 10_087), 170).map(n => small(n)) == [10_087]
}

test "machine arithmetic agrees with big integers" (start: Int, steps: u8) {
  expect small_stays_up(start, steps) == stays_up(number(start), steps)
}

// One less than a power of two climbs for two steps for each of its bits.
test "searches across the end of machine arithmetic, and far beyond it" {
  for bits in [63, 300] {
    power = number(2).pow(bits)
    batch = Span.of(power.add_int(-3), power.add_int(2)) else panic("it isn't empty")
    expect find_in(batch, 2 * bits) == [power.add_int(-1)]
  }
}
