// The card's controller, which takes one small step at a time. It writes each value to a fresh
// cell, and keeps a map in RAM from pages to their current copies. One block is kept as a spare, so
// that cleaning always has somewhere to move a block's survivors.
import ./chip {
  Address, Block, Chip, Page, Record, Value, address_of, block_count, block_of, block_size,
  cell_count, page_count,
}
import ./policy { Policy, Summary }

pub data Write { page: Page, value: Value }

pub data Ram {
  map: [Address?; page_count] = [none; page_count],
  last_version: Int = 0,
  spare: Block = block_count - 1,
}

pub type Phase =
  | ready
  | writing(Address, Record)
  // The host's write is on the chip, and the map doesn't know yet.
  | written(Address, Record)
  | cleaning(Cleaning)
  | moving(Cleaning, Record)
  | erasing

// `done` of the victim's cells have been dealt with, and `moved` of those are now in the spare.
pub data Cleaning { victim: Block, done: Int = 0, moved: Int = 0 }

// What a step did.
pub type Event =
  | began_write(at: Address, Record)
  | finished_write(at: Address, Record)
  | acknowledged(at: Address, Record, stale: Address?)
  | chose_victim(Block, survivors: Int)
  | began_move(from: Address, to: Address, Record)
  | finished_move(from: Address, to: Address, Record)
  | began_erase(Block)
  | finished_erase(Block)

pub type Card {
  pub readonly policy: Policy,
  pub readonly chip: Chip = Chip.new(),
  pub readonly ram: Ram = Ram {},
  pub readonly phase: Phase = :ready,
}

pub fn Card.new(policy: Policy) -> Card { Card { policy } }

// Returns none for a page that has never been written.
pub fn Card.read(self, page: Page) -> Value? {
  at = try @ram.map[page]
  @chip.record_at(at)?.value
}

// Takes one step, or returns none if there's nothing to do. The host keeps offering the same write
// until it's acknowledged.
pub fn Card.step(edit self, offered: Write?) -> Event? {
  match @phase {
    :ready => {
      write = try offered
      at = @fresh_cell() else return @start_cleaning()
      @start_write(at, write)
    }
    :writing(at, record) => @finish_write(at, record)
    :written(at, record) => @acknowledge(at, record)
    :cleaning(job) => @continue_cleaning(job)
    :moving(job, record) => @finish_move(job, record)
    :erasing => @finish_erase()
  }
}

// The first erased cell outside the spare.
pub fn Card.fresh_cell(self) -> Address? {
  for at in 0..cell_count {
    if @chip.cells[at] is :erased and block_of(at) != @ram.spare { return at }
  }

  none
}

// Returns the record in a cell if the map points to it.
pub fn Card.current_at(self, at: Address) -> Record? {
  record = try @chip.record_at(at)
  if @ram.map[record.page] == at { record } else { none }
}

fn Card.start_write(edit self, at: Address, write: Write) -> Event {
  record = Record { page: write.page, version: @ram.last_version + 1, value: write.value }
  @chip.start_write(at, record)
  @ram.last_version = record.version
  @phase = :writing(at, record)
  :began_write(at, record)
}

fn Card.finish_write(edit self, at: Address, record: Record) -> Event {
  @chip.finish()
  @phase = :written(at, record)
  :finished_write(at, record)
}

fn Card.acknowledge(edit self, at: Address, record: Record) -> Event {
  stale = replace(edit @ram.map[record.page], at)
  @phase = :ready
  :acknowledged(at, record, stale)
}

fn Card.summary(self, block: Block) -> Summary {
  var current_pages = 0, newest = 0
  for offset in 0..block_size {
    at = address_of(block, offset)
    if @current_at(at) is not none { current_pages += 1 }
    if @chip.record_at(at) is some(record) { newest = max(newest, record.version) }
  }

  Summary { current_pages, age: @ram.last_version - newest, erases: @chip.erase_counts[block] }
}

fn Card.start_cleaning(edit self) -> Event {
  var blocks = [@summary(0); block_count]
  for block in 1..block_count { blocks[block] = @summary(block) }
  victim = @policy.choose(blocks, @ram.spare)
  @phase = :cleaning(Cleaning { victim })
  :chose_victim(victim, blocks[victim].current_pages)
}

// Starts to move the victim's next survivor, or to erase the victim if it has none left.
fn Card.continue_cleaning(edit self, job: Cleaning) -> Event {
  for offset in job.done..block_size {
    if @current_at(address_of(job.victim, offset)) is some(original) {
      return @start_move(Cleaning { ..job, done: offset }, original)
    }
  }

  @start_erase(job.victim)
}

fn Card.start_move(edit self, job: Cleaning, original: Record) -> Event {
  record = Record { ..original, moves: original.moves + 1 }
  to = address_of(@ram.spare, job.moved)
  @chip.start_write(to, record)
  @phase = :moving(job, record)
  :began_move(address_of(job.victim, job.done), to, record)
}

fn Card.finish_move(edit self, job: Cleaning, record: Record) -> Event {
  to = address_of(@ram.spare, job.moved)
  @chip.finish()
  @ram.map[record.page] = to
  @phase = :cleaning(Cleaning { ..job, done: job.done + 1, moved: job.moved + 1 })
  :finished_move(address_of(job.victim, job.done), to, record)
}

// The block becomes the spare, and what's left of the old spare is open to the host's writes.
fn Card.start_erase(edit self, block: Block) -> Event {
  @chip.start_erase(block)
  @ram.spare = block
  @phase = :erasing
  :began_erase(block)
}

fn Card.finish_erase(edit self) -> Event {
  @chip.finish()
  @phase = :ready
  :finished_erase(@ram.spare)
}
