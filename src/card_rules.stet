// What's true of a card between any two steps. Only proofs use this.
part of card

// All copies of one version have the same value.
spec fn versions_agree(cells: [Cell; cell_count]) -> Bool {
  every a in 0..cell_count {
    every b in 0..cell_count {
      if cells[a] is :written(x)
          and cells[b] is :written(y)
          and x.page == y.page
          and x.version == y.version {
        x.value == y.value
      }
    }
  }
}

// In each block, the erased cells come last. A torn cell can be anywhere before those.
spec fn is_written_in_order(cells: [Cell; cell_count]) -> Bool {
  every at in 1..cell_count {
    if at % block_size > 0 and cells[at - 1] is :erased { cells[at] is :erased }
  }
}

// Whether this cell, or a later one of its block, is readable.
spec fn has_label_from(cells: [Cell; cell_count], start: Int) -> Bool {
  any at in 0..cell_count {
    start <= at and at / block_size == start / block_size and cells[at] is :written(_)
  }
}

// Each entry of the map points to a readable copy of its own page.
spec fn entries_are_labeled(cells: [Cell; cell_count], ram: Ram) -> Bool {
  every page in 0..page_count {
    if ram.map[page] is some(at) {
      cells[at] is :written(record) and record.page == page and record.version <= ram.last_version
    }
  }
}

// Of the cells that the controller knows about, none is newer than the map's entry for its page. A
// page with no entry has only markers left, and a scan maps even those.
spec fn map_is_up_to_date(cells: [Cell; cell_count], ram: Ram, phase: Phase) -> Bool {
  every at in 0..cell_count {
    if is_known(phase, at) and cells[at] is :written(record) {
      if ram.map[record.page] is some(entry) {
        cells[entry] is :written(mapped)
          and record.version <= mapped.version
          and if phase is :scanning(_) { not outranks(record, mapped) }
      } else {
        record.value is none and phase is not :scanning(_)
      }
    }
  }
}

// No label that the controller knows about is above the last version, and a scan has seen that one.
spec fn last_version_is_highest(cells: [Cell; cell_count], ram: Ram, phase: Phase) -> Bool {
  (every at in 0..cell_count {
    if is_known(phase, at) and cells[at] is :written(record) { record.version <= ram.last_version }
  })
    and if phase is :scanning(_) and ram.last_version > 0 {
      any at in 0..cell_count {
        cells[at] is :written(record) and record.version == ram.last_version
      }
    }
}

// The map keeps no marker that has nothing to hide, except until an erase or a scan ends.
spec fn mapped_markers_hide_values(cells: [Cell; cell_count], ram: Ram, phase: Phase) -> Bool {
  phase is :erasing | :scanning(_) or every page in 0..page_count {
    if ram.map[page] is some(at) and cells[at] is :written(record) and record.value is none {
      hides_value(cells, record)
    }
  }
}

// What's left of an entry when an erase or a scan ends.
spec fn kept_entry(cells: [Cell; cell_count], entry: Address?) -> Address? {
  if entry is some(at)
      and cells[at] is :written(record)
      and record.value is none
      and not hides_value(cells, record) {
    none
  } else {
    entry
  }
}

spec fn is_known(phase: Phase, at: Int) -> Bool {
  match phase {
    :off => false
    :scanning(done) => at < done
    :written(new, _) => at != new
    else => true
  }
}

spec fn fits_phase(chip: Chip, ram: Ram, phase: Phase) -> Bool {
  cells = chip.cells
  match phase {
    :ready => chip.work is :idle and is_blank_from(cells, ram.spare, 0)
    :writing(at, record) =>
      chip.work == :writing(at, record) and is_new_write(cells, ram, at, record)
    :written(at, record) =>
      chip.work is :idle and cells[at] == :written(record) and is_new_write(cells, ram, at, record)
    :cleaning(job) => chip.work is :idle
      and is_under_way(cells, ram, job)
      and is_blank_from(cells, ram.spare, job.moved)
    :moving(job, record) => is_under_way(cells, ram, job)
      and job.done < block_size
      and chip.work is :writing(to, sent)
      and to == ram.spare * block_size + job.moved
      and sent == record
      and is_blank_from(cells, ram.spare, job.moved + 1)
      and ram.map[record.page] is some(from)
      and from == job.victim * block_size + job.done
      and cells[from] is :written(original)
      and original.version == record.version
      and original.value == record.value
      and original.moves < record.moves
    :erasing => chip.work == :erasing(ram.spare)
    :off => chip.work is :idle and ram == Ram {} and has_outranked_block(cells)
    :scanning(done) => chip.work is :idle and 0 <= done <= cell_count and has_outranked_block(cells)
    :spare_is_dirty => chip.work is :idle
      and has_outranked_block(cells)
      and is_unmapped(ram, ram.spare * block_size, (ram.spare + 1) * block_size)
  }
}

spec fn is_blank_from(cells: [Cell; cell_count], block: Int, offset: Int) -> Bool {
  every at in 0..cell_count {
    if block * block_size + offset <= at < (block + 1) * block_size { cells[at] is :erased }
  }
}

spec fn is_unmapped(ram: Ram, start: Int, end: Int) -> Bool {
  every page in 0..page_count {
    if ram.map[page] is some(at) { not (start <= at < end) }
  }
}

// A new value or marker goes outside the spare, with a version that nothing else has reached.
spec fn is_new_write(cells: [Cell; cell_count], ram: Ram, at: Int, record: Record) -> Bool {
  at / block_size != ram.spare
    and is_blank_from(cells, ram.spare, 0)
    and record.version == ram.last_version
    and (record.value is not none or hides_value(cells, record))
    and every other in 0..cell_count {
      if other != at and cells[other] is :written(earlier) { earlier.version < record.version }
    }
}

spec fn is_under_way(cells: [Cell; cell_count], ram: Ram, job: Cleaning) -> Bool {
  job.victim != ram.spare
    and 0 <= job.moved <= job.done <= block_size
    and is_unmapped(ram, job.victim * block_size, job.victim * block_size + job.done)
    and (job.moved == 0 or cells[ram.spare * block_size + job.moved - 1] is not :erased)
    and is_outranked(cells, ram.spare)
}

// A scan would leave nothing in this block mapped, since each of its records loses to another.
spec fn is_outranked(cells: [Cell; cell_count], block: Int) -> Bool {
  every at in 0..cell_count {
    if at / block_size == block and cells[at] is :written(record) {
      any other in 0..cell_count {
        cells[other] is :written(better) and better.page == record.page and outranks(better, record)
      }
    }
  }
}

// This is why the card never jams: whenever the power goes, recovery will find a block to erase.
spec fn has_outranked_block(cells: [Cell; cell_count]) -> Bool {
  any block in 0..block_count { is_outranked(cells, block) }
}

// Of the blocks that hold nothing current, recovery takes the last with the most erased cells.
spec fn is_best_spare(cells: [Cell; cell_count], ram: Ram, spare: Block) -> Bool {
  is_free(ram, spare) and every other in 0..block_count {
    if is_free(ram, other) { is_no_better(cells, other, spare) }
  }
}

spec fn is_free(ram: Ram, block: Int) -> Bool {
  is_unmapped(ram, block * block_size, (block + 1) * block_size)
}

spec fn is_no_better(cells: [Cell; cell_count], other: Block, spare: Block) -> Bool {
  erased_in(cells, other) < erased_in(cells, spare)
    or (erased_in(cells, other) == erased_in(cells, spare) and other <= spare)
}

spec fn erased_in(cells: [Cell; cell_count], block: Block) -> Int {
  range_list(0, block_size).count(offset => cells[block * block_size + offset] is :erased)
}

spec fn has_fresh_cell(cells: [Cell; cell_count], spare: Block) -> Bool {
  any at in 0..cell_count { cells[at] is :erased and at / block_size != spare }
}

spec fn is_mapped(ram: Ram, at: Int) -> Bool {
  any page in 0..page_count { ram.map[page] is some(entry) and entry == at }
}

// The age goes by the last version, since the marker that had it may have been erased.
spec fn is_true_summary(chip: Chip, ram: Ram, block: Block, summary: Summary) -> Bool {
  start = block * block_size
  summary.current_pages == range_list(0, block_size).count(offset => is_mapped(ram, start + offset))
    and summary.age == ram.last_version - highest_version(chip.cells[start..start + block_size])
    and summary.erases == chip.erase_counts[block]
}

spec fn highest_version(cells: [Cell]) -> Int {
  claim result >= 0
  claim every cell in cells {
    if cell is :written(record) { record.version <= result }
  }

  claim result == 0 or any cell in cells { cell is :written(record) and record.version == result }

  last = cells.last() else return 0
  max(
    highest_version(cells[..cells.size - 1]),
    if last is :written(record) { record.version } else { 0 },
  )
}
