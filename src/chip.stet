// The flash chip, which is all that survives a power cut. It's written a page at a time and erased
// a block at a time, and both take long enough for a cut to land in the middle.

must only panic explicitly

pub const block_count = 8
pub const block_size = 4
pub const cell_count = block_count * block_size

// The host sees fewer pages than the chip has. The difference is the room that cleaning works in.
pub const page_count = 20

pub type Block = Int where 0 <= it < block_count

// A place on the chip. The code calls what's there a cell, to keep it apart from the host's pages.
pub type Address = Int where 0 <= it < cell_count

// A page as the host numbers it, and what one holds.
pub type Page = Int where 0 <= it < page_count
pub type Value = Int where 0 <= it <= 99

// A value and its label. A record with no value is a marker, which says that its page was deleted.
// Each new value or marker gets a higher version. A copy that cleaning makes keeps the version, and
// counts one more move.
pub data Record { page: Page, version: Size, moves: Size = 0, value: Value? }

pub fn Record.is_marker(self) -> Bool { @value is none }

// A cell is torn from the start of a write or an erase to its end, and stays so if that never
// comes.
pub type Cell = erased | torn | written(Record)

pub type Work = idle | writing(Address, Record) | erasing(Block)

pub type Incident = began(Work) | lost_power

pub type Chip {
  pub readonly cells: [Cell; cell_count] = [:erased; cell_count],
  pub readonly work: Work = :idle,
  // An erase wears its block even if it's cut short.
  pub readonly erase_counts: [Size; block_count] = [0; block_count],
  // How many writes each cell has had since an erase of its block last finished.
  times_written: ProofOnly<[Int; cell_count]> = proof_only([0; cell_count]),
  // All that has happened to the chip, which the counters are proved against.
  pub readonly history: ProofOnly<List<Incident>> = proof_only([]),
}
  // Rule 3 of NOTES.md: no page is written twice between erases.
  claim every at in 0..cell_count { @times_written[at] <= 1 }
  claim every at in 0..cell_count {
    if @cells[at] is :erased { @times_written[at] == 0 }
  }
  claim every at in 0..cell_count {
    if @cells[at] is :written(_) { @times_written[at] == 1 }
  }
  claim if @work is :writing(at, _) { @times_written[at] == 1 }
  claim if @work is :writing(at, _) { @cells[at] is :torn }
  claim if @work is :erasing(block) {
    every at in 0..cell_count {
      if at / block_size == block { @cells[at] is :torn }
    }
  }
  claim every block in 0..block_count {
    @erase_counts[block] == @history.count(incident => incident == :began(:erasing(block)))
  }
  // The history has each write and erase once, and no cell changes except as part of one.
  claim every method except [cut_power] {
    @history == if @work is :idle { old @history } else { old @history + [:began(@work)] }
  }
  claim every method {
    every at in 0..cell_count {
      @cells[at] == (old @cells)[at] or touches(@work, at) or touches(old @work, at)
    }
  }

pub fn Chip.new() -> Chip { Chip {} }

// A count that's too large for a Size is the only thing that can stop a step.
pub fn one_more(count: Size) -> Size {
  claim result == count + 1

  Size.of(count + 1) else panic("a count has passed 2^56")
}

pub fn block_of(at: Address) -> Block { at / block_size }

pub fn address_of(block: Block, offset: Int) -> Address {
  require 0 <= offset < block_size

  block * block_size + offset
}

pub fn Chip.record_at(self, at: Address) -> Record? {
  if @cells[at] is :written(record) { record } else { none }
}

pub fn Chip.erased_count(self, block: Block) -> Int {
  @cells[block * block_size..(block + 1) * block_size].count(cell => cell is :erased)
}

// Whether a marker still has an older value of its page to hide.
pub fn Chip.has_older_value(self, marker: Record) -> Bool {
  claim result == hides_value(@cells, marker)

  @cells.any(
    cell => cell is :written(other)
      and other.page == marker.page
      and other.version < marker.version
      and not other.is_marker()
  )
}

pub fn Chip.start_write(edit self, at: Address, record: Record) {
  proved require @work is :idle and @cells[at] is :erased

  // Rule 8 of NOTES.md: a stale marker is never moved.
  proved require if record.value is none and record.moves > 0 { is_needed(@cells, record) }

  @times_written = proof_only(with_count(@times_written, at, @times_written[at] + 1))
  @cells[at] = :torn
  @work = :writing(at, record)
  @history = proof_only(@history + [:began(@work)])
}

pub fn Chip.start_erase(edit self, block: Block) {
  proved require @work is :idle

  // Rule 2 of NOTES.md: a block is never erased while it holds the only current copy of a page. A
  // marker can also go once no value of its page is left anywhere.
  proved require every at in 0..cell_count {
    if at / block_size == block and @cells[at] is :written(record) {
      survives_outside(@cells, block, record) or not holds_value(@cells, record.page)
    }
  }

  fill(edit @cells, block, :torn)
  @erase_counts[block] = one_more(@erase_counts[block])
  @work = :erasing(block)
  @history = proof_only(@history + [:began(@work)])
}

// Completes the write or the erase that's under way.
pub fn Chip.finish(edit self) {
  match @work {
    :idle => {}
    :writing(at, record) => @cells[at] = :written(record)
    :erasing(block) => {
      fill(edit @cells, block, :erased)
      @times_written = proof_only(with_block_cleared(@times_written, block))
    }
  }

  @work = :idle
}

pub fn Chip.cut_power(edit self) {
  claim @history == old @history + [:lost_power] and @cells == old @cells

  @work = :idle
  @history = proof_only(@history + [:lost_power])
}

fn fill(edit cells: [Cell; cell_count], block: Block, cell: Cell) {
  claim every at in 0..cell_count {
    cells[at] == if at / block_size == block { cell } else { (old cells)[at] }
  }

  for offset in 0..block_size { cells[address_of(block, offset)] = cell }
}

// The writes that the chip has begun, finished or not: the host's values, the markers for its
// deletes, and copies of either.
pub spec fn Chip.values_begun(self) -> Int {
  @history.count(
    incident => incident is :began(:writing(_, record))
      and record.moves == 0
      and record.value is not none
  )
}

pub spec fn Chip.markers_begun(self) -> Int {
  @history.count(
    incident => incident is :began(:writing(_, record))
      and record.moves == 0
      and record.value is none
  )
}

pub spec fn Chip.moves_begun(self) -> Int {
  @history.count(incident => incident is :began(:writing(_, record)) and record.moves > 0)
}

pub spec fn Chip.cuts(self) -> Int { @history.count(incident => incident is :lost_power) }

spec fn touches(work: Work, at: Int) -> Bool {
  match work {
    :idle => false
    :writing(target, _) => at == target
    :erasing(block) => at / block_size == block
  }
}

// Whether another block has a newer version of this record's page, or the same version and value.
pub spec fn survives_outside(cells: [Cell; cell_count], block: Int, record: Record) -> Bool {
  any at in 0..cell_count {
    at / block_size != block
      and cells[at] is :written(other)
      and other.page == record.page
      and (other.version > record.version
        or (other.version == record.version and other.value == record.value))
  }
}

pub spec fn holds_value(cells: [Cell; cell_count], page: Page) -> Bool {
  any at in 0..cell_count {
    cells[at] is :written(record) and record.page == page and record.value is not none
  }
}

// Whether an older value of the marker's page is readable.
pub spec fn hides_value(cells: [Cell; cell_count], marker: Record) -> Bool {
  any at in 0..cell_count {
    cells[at] is :written(record)
      and record.page == marker.page
      and record.version < marker.version
      and record.value is not none
  }
}

// A marker is needed while it's its page's newest version, and hides a value.
pub spec fn is_needed(cells: [Cell; cell_count], marker: Record) -> Bool {
  hides_value(cells, marker) and every at in 0..cell_count {
    if cells[at] is :written(record) and record.page == marker.page {
      record.version <= marker.version
    }
  }
}

spec fn with_count(counts: [Int; cell_count], at: Address, count: Int) -> [Int; cell_count] {
  var changed = counts
  changed[at] = count
  changed
}

spec fn with_block_cleared(counts: [Int; cell_count], block: Block) -> [Int; cell_count] {
  claim every at in 0..cell_count {
    result[at] == if at / block_size == block { 0 } else { counts[at] }
  }

  var changed = counts
  for offset in 0..block_size { changed[block * block_size + offset] = 0 }
  changed
}
