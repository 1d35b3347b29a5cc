const sample = Record { page: 2, version: 1, value: 42 }

fn chip_with(addresses: [Address]) -> Chip {
  require Set.of(addresses).size == addresses.size

  var chip = Chip.new()
  for at in addresses {
    chip.start_write(at, sample)
    chip.finish()
  }

  chip
}

test "a page can be read only once its write has finished" {
  var chip = Chip.new()
  chip.start_write(5, sample)
  expect chip.record_at(5) is none
  chip.finish()
  expect chip.record_at(5) == sample and chip.erased_count(1) == 3
}

test "a cut leaves a half-written page torn for good" {
  var chip = Chip.new()
  chip.start_write(5, sample)
  chip.cut_power()
  chip.finish()
  expect chip.cells[5] is :torn
}

test "an erase clears its own block and no other" {
  var chip = chip_with([3, 4, 7, 8])
  chip.start_erase(1)
  chip.finish()
  expect chip.cells == chip_with([3, 8]).cells
  expect chip.erase_counts == [0, 1, 0, 0, 0, 0, 0, 0]
}

test "a cut in an erase tears the whole block, and still wears it" {
  var chip = chip_with([4, 8])
  chip.start_erase(1)
  chip.cut_power()
  expect chip.cells[4..8].all(cell => cell is :torn) and chip.erase_counts[1] == 1
}
