test "the extra writes of millions of deletes still fit, with every count in full" {
  counts = Counters { moves: 25_000_000, markers: 5_000_000, lost_writes: 12 }
  line = extras(counts, 7.00, true)
  expect line == "25000000 moved, 5000000 markers, 12 cut off, 7.00×"
  expect unicode.display_width(line) <= counter_width
}
