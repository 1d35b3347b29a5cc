// Why the card never jams. `steps_left` is a limit on the steps until it acknowledges a request,
// and every other step makes that smaller. Only proofs use this.
part of card

// One step to choose the victim, two for each move and two for the erase.
const steps_per_cleaning = 1 + 2 * block_size + 2

pub spec fn Card.steps_left(self) -> Int {
  steps_in_phase(@phase) + steps_per_cleaning * cleanings_left(@policy, @chip, @ram, @phase)
}

// The limit in numbers. Under even wear it has no fixed size, since cuts can wear one block at
// will.
pub proof fn steps_are_limited(card: Card) {
  claim 0 < card.steps_left()
  claim card.steps_left() <= match card.policy {
    :greedy | :cost_benefit => 49
    :round_robin => 126
    :even_wear => 126 + 11 * total_lag(card.chip.erase_counts)
  }
}

// The steps that are left if no further cleaning has to start.
spec fn steps_in_phase(phase: Phase) -> Int {
  match phase {
    :written(_, _) => 1
    :writing(_, _) => 2
    :ready => 3
    :erasing => 4
    :spare_is_dirty => 5
    :moving(job, _) => 4 + 2 * (block_size - job.done)
    :cleaning(job) => 5 + 2 * (block_size - job.done)
    :scanning(done) => 6 + cell_count - done
    :off => 6 + cell_count
  }
}

// How many more cleanings may start. The first that frees a cell is the last. Round robin can clean
// full blocks until its turn reaches one with room, and even wear until no block lags.
spec fn cleanings_left(policy: Policy, chip: Chip, ram: Ram, phase: Phase) -> Int {
  erases = chip.erase_counts
  match phase {
    :writing(_, _) | :written(_, _) => 0
    :ready | :erasing if has_fresh_cell(chip.cells, ram.spare) => 0
    :ready | :erasing => match policy {
      :greedy | :cost_benefit => 1
      :round_robin => turns_until_room(ram, ram.spare)
      :even_wear => 1 + total_lag(erases)
    }
    :cleaning(job) | :moving(job, _) if frees_a_cell(ram, job) => 0
    :cleaning(job) | :moving(job, _) => match policy {
      :greedy | :cost_benefit => 1
      :round_robin => turns_until_room(ram, job.victim)
      :even_wear => 1 + lag_after_erase(erases, job.victim)
    }
    // Recovery may erase the most worn block, which leaves all the others one more behind.
    :off | :scanning(_) | :spare_is_dirty => match policy {
      :greedy | :cost_benefit => 1
      :round_robin => block_count
      :even_wear => block_count + total_lag(erases)
    }
  }
}

// Whether the cleaning has skipped a cell or will, and so leaves part of the spare erased.
spec fn frees_a_cell(ram: Ram, job: Cleaning) -> Bool {
  job.moved < job.done or any at in 0..cell_count {
    job.victim * block_size + job.done <= at < (job.victim + 1) * block_size
      and not is_mapped(ram, at)
  }
}

// How far round from a block the next one is that has a cell to free, not counting the spare.
spec fn turns_until_room(ram: Ram, after: Block) -> Int {
  opaque

  claim 1 <= result <= block_count
  claim every at in 0..cell_count { result <= turns_until(ram, after, at) }
  claim any at in 0..cell_count { result == turns_until(ram, after, at) }

  var least = turns_until(ram, after, 0)
  for at in 1..cell_count {
    invariant every seen in 0..at { least <= turns_until(ram, after, seen) }
    invariant any seen in 0..at { least == turns_until(ram, after, seen) }
    least = min(least, turns_until(ram, after, at))
  }

  least
}

spec fn turns_until(ram: Ram, after: Block, at: Address) -> Int {
  block = at / block_size
  if block == after or block == ram.spare or is_mapped(ram, at) { return block_count }
  policy.turn_of(block, after)
}

// How many erases it would take to bring every block level with the most worn.
spec fn total_lag(erases: [Size; block_count]) -> Int {
  claim result >= 0

  block_count * most_of(erases) - erases.sum()
}

spec fn lag_after_erase(erases: [Size; block_count], block: Block) -> Int {
  claim result >= 0

  total_lag(erases) + if erases[block] < most_of(erases) { -1 } else { block_count - 1 }
}

spec fn most_of(erases: [Size; block_count]) -> Int {
  claim every block in 0..block_count { erases[block] <= result }
  claim any block in 0..block_count { erases[block] == result }

  erases.max() else 0
}

// The chosen block frees a cell, or else its cleaning brings one that does nearer.
proof fn choice_is_progress(
  policy: Policy,
  chip: Chip,
  ram: Ram,
  blocks: [Summary; block_count],
  victim: Block,
) {
  require entries_are_labeled(chip.cells, ram) and not has_fresh_cell(chip.cells, ram.spare)
  require every block in 0..block_count { is_true_summary(chip, ram, block, blocks[block]) }
  require policy.is_worthwhile(blocks, ram.spare, victim)
  claim cleanings_left(policy, chip, ram, :cleaning(Cleaning { victim }))
    < cleanings_left(policy, chip, ram, :ready)

  some_cell_is_not_current(chip.cells, ram)
  prove every at in 0..cell_count {
    if not is_mapped(ram, at) { blocks[at / block_size].current_pages < block_size }
  }

  // So a full block is chosen only by round robin, which moves one nearer to a block with room, or
  // by even wear, for a block that's behind.
  prove if not frees_a_cell(ram, Cleaning { victim }) {
    (policy is :round_robin and turns_until_room(ram, victim) < turns_until_room(ram, ram.spare))
      or (policy is :even_wear and chip.erase_counts[victim] < most_of(chip.erase_counts))
  }
}

// Starting an erase adds nothing to the cleanings that are left, which had allowed for it.
proof fn erase_is_progress(
  policy: Policy,
  before: Chip,
  ram: Ram,
  phase: Phase,
  after: Chip,
  block: Block,
) {
  require phase is :spare_is_dirty
    or (phase is :cleaning(job)
      and job.victim == block
      and block != ram.spare
      and 0 <= job.moved <= job.done <= block_size
      and is_blank_from(after.cells, ram.spare, job.moved))
  require every other in 0..block_count {
    after.erase_counts[other] == before.erase_counts[other] + Int(other == block)
  }

  claim cleanings_left(policy, after, Ram { ..ram, spare: block }, :erasing)
    <= cleanings_left(policy, before, ram, phase)

  // One erase raises the highest count only if it's of a most worn block.
  prove most_of(after.erase_counts)
    == max(most_of(before.erase_counts), before.erase_counts[block] + 1)
  prove total_lag(after.erase_counts) == lag_after_erase(before.erase_counts, block)

  if phase is :cleaning(job) {
    // The old spare's last cell is the one that's sure to be left.
    prove if frees_a_cell(ram, job) {
      after.cells[ram.spare * block_size + block_size - 1] is :erased
    }
  }
}

// There are more cells outside the spare than there are pages, so one of them isn't current.
proof fn some_cell_is_not_current(cells: [Cell; cell_count], ram: Ram) {
  require entries_are_labeled(cells, ram)
  claim any at in 0..cell_count { at / block_size != ram.spare and not is_mapped(ram, at) }

  if every at in 0..cell_count { at / block_size == ram.spare or is_mapped(ram, at) } {
    others = cell_count - block_size
    prove every n in 0..others {
      ram.map[page_outside(cells, ram.spare, n)] is some(at) and at == outside(ram.spare, n)
    } by {
      prove is_mapped(ram, outside(ram.spare, n))
    }

    pigeonhole_in_range(
      range_list(0, others),
      n => page_outside(cells, ram.spare, n),
      0,
      page_count,
    )
  }
}

// The address of the nth cell outside the spare, and the page that it holds.
spec fn outside(spare: Block, n: Int) -> Int {
  if n < spare * block_size { n } else { n + block_size }
}

spec fn page_outside(cells: [Cell], spare: Block, n: Int) -> Page {
  opaque
  if cells.get(outside(spare, n)) is some(:written(record)) { record.page } else { 0 }
}
