test "the extra writes of millions of deletes still fit, with every count in full" {
  counts = Counters { moves: 25_000_000, markers: 5_000_000, lost_writes: 12 }
  line = extras(counts, 7.00, true)
  expect line == "25000000 moved, 5000000 markers, 12 cut off, 7.00×"
  expect unicode.display_width(line) <= counter_width
}

test "the wear of millions of writes still fits, with its gap in full" {
  expect wear(1_049_998, 350_000, 350_000) == "1,049,998 erases, max 350,000, gap 350,000"
  expect wear(2_499_998, 833_333, 833_333) == "2,499,998 erases, max 833,333, gap 833,333"
}
