// The card's controller, which takes one small step at a time. It writes each value to a fresh
// cell, and keeps a map in RAM from pages to their current copies. One block is kept as a spare, so
// that cleaning always has somewhere to move a block's survivors. After a power cut, it rebuilds
// all of that from the labels on the chip. The numbered rules are those of NOTES.md.
part card_rules, card_progress

import ./chip {
  Address, Block, Cell, Chip, Page, Record, Value, address_of, block_count, block_of, block_size,
  cell_count, hides_value, is_needed, one_more, page_count,
}
import ./policy { Policy, Summary }

must only panic explicitly

// What the host sends: a write if it has a value, and a delete if it has none.
pub data Request { page: Page, value: Value? }

pub fn Request.is_delete(self) -> Bool { @value is none }

pub data Ram {
  map: [Address?; page_count] = [none; page_count],
  last_version: Size = 0,
  spare: Block = block_count - 1,
}

pub type Phase =
  | ready
  | writing(Address, Record)
  // The host's value or marker is on the chip, and the map doesn't know yet.
  | written(Address, Record)
  | cleaning(Cleaning)
  | moving(Cleaning, Record)
  | erasing
  | off
  // This many cells have been read or skipped.
  | scanning(Int)
  // Recovery has chosen a spare that isn't blank.
  | spare_is_dirty

// `done` of the victim's cells have been dealt with, and `moved` of those are now in the spare.
pub data Cleaning { victim: Block, done: Int = 0, moved: Int = 0 }

// For each cell, whether it holds a marker that has just gone stale.
pub type Released = [Bool; cell_count]

// What a step did.
pub type Event =
  | began_write(at: Address, Record)
  | finished_write(at: Address, Record)
  | acknowledged(at: Address, Record, stale: Address?)
  // A delete was acknowledged at once, since its page had no value.
  | already_empty(Page)
  | chose_victim(Block, survivors: Int)
  | began_move(from: Address, to: Address, Record)
  | finished_move(from: Address, to: Address, Record)
  | began_erase(Block)
  | finished_erase(Block, Released)
  // The cell was read, and this many after it were skipped.
  | scanned(at: Address, Finding, skipped: Int)
  | chose_spare(Block, is_blank: Bool, Released)

pub fn Event.is_acknowledgment(self) -> Bool { self is :acknowledged(_, _, _) | :already_empty(_) }

// What recovery made of one cell. `best` is the best copy that it had seen before, at that address.
pub type Finding =
  | blank
  | unreadable
  | first_copy(Record)
  | replaces(Address, Record, best: Record)
  | loses_to(Address, Record, best: Record)

pub type Card {
  pub readonly policy: Policy,
  pub readonly chip: Chip = Chip.new(),
  pub readonly ram: Ram = Ram {},
  pub readonly phase: Phase = :ready,
}
  claim versions_agree(@chip.cells)
  claim is_written_in_order(@chip.cells)
  claim entries_are_labeled(@chip.cells, @ram)
  claim map_is_up_to_date(@chip.cells, @ram, @phase)
  claim last_version_is_highest(@chip.cells, @ram, @phase)
  claim mapped_markers_hide_values(@chip.cells, @ram, @phase)
  claim fits_phase(@chip, @ram, @phase)

pub fn Card.new(policy: Policy) -> Card { Card { policy } }

// The value of a page's newest readable copy. This goes by the chip alone, and not by the map.
pub spec fn Card.stored(self, page: Page) -> Value? { newest(@chip.cells, page)?.value }

// Rule 8: a marker is current exactly while it's needed. In an erase, that's settled at the end,
// and a new write or marker takes over at its acknowledgment.
pub proof fn marker_is_kept_while_needed(card: Card, at: Address, marker: Record) {
  require card.has_map() and card.phase is not (:erasing | :written(_, _))
  require card.chip.cells[at] == :written(marker) and marker.value is none
  claim is_needed(card.chip.cells, marker)
    == (card.ram.map[marker.page] is some(entry)
      and card.chip.cells[entry] is :written(mapped)
      and mapped.version == marker.version)
}

// The request that the card has begun, and hasn't acknowledged.
pub spec fn Card.in_flight(self) -> Request? {
  if @phase is :writing(_, record) | :written(_, record) {
    Request { page: record.page, value: record.value }
  } else {
    none
  }
}

pub spec fn Card.is_writing_value(self) -> Bool {
  @in_flight() is some(request) and request.value is not none
}

spec fn newest(cells: [Cell], page: Page) -> Record? {
  claim if result is some(record) { record.page == page and cells.has(:written(record)) }
  claim every cell in cells {
    if cell is :written(other) and other.page == page {
      result is some(record) and other.version <= record.version
    }
  }

  last = cells.last() else return none
  earlier = newest(cells[..cells.size - 1], page)
  if last is :written(record) and record.page == page {
    if earlier is some(best) and best.version > record.version { earlier } else { record }
  } else {
    earlier
  }
}

// The map is incomplete from a cut to the end of the scan, so the card answers no reads then.
pub fn Card.has_map(self) -> Bool { @phase is not (:off | :scanning(_)) }

// Returns none for a page that has never been written, or has been deleted since.
pub fn Card.read(self, page: Page) -> Value? {
  require @has_map()
  claim if @phase is not :written(_, _) { result == @stored(page) }

  at = try @ram.map[page]
  @chip.record_at(at)?.value
}

// Takes one step, or returns none if there's nothing to do. The host keeps offering the same
// request until it's acknowledged.
//
// The claims are grouped by the rules of NOTES.md. Rules 2 and 3 are stated in chip.stet, and each
// step is proved to keep them. Rule 4 is on `Card.cut_power`.
pub fn Card.step(edit self, offered: Request?) -> Event? {
  proved require @in_flight() is none or @in_flight() == offered
  claim @in_flight() is none or @in_flight() == offered

  // Rules 1 and 7: acknowledged writes read back, and deleted pages stay deleted.
  //
  // Only the step that finishes a request's own value or marker changes what a page holds.
  claim (@phase is :written(_, _)) == (old @phase is :writing(_, _))
  claim every page: Page {
    if @phase is :written(_, record) and record.page == page {
      @stored(page) == record.value
    } else {
      @stored(page) == (old self).stored(page)
    }
  }

  // A request is acknowledged only once it's on the chip.
  claim (result is some(:acknowledged(_, _, _))) == (old @phase is :written(_, _))
  claim if result is some(event) and event.is_acknowledgment() {
    offered is some(request) and @stored(request.page) == request.value and @in_flight() is none
  }

  // Deleting a page that has no value takes one step, and changes nothing.
  claim (result is some(:already_empty(_)))
    == (old @phase is :ready
      and offered is some(request)
      and request.value is none
      and (old self).stored(request.page) is none)
  claim if result is some(:already_empty(_)) { identical(self, old self) }

  // The card answers reads from the end of the scan, and goes on answering until the next cut.
  claim @has_map() == ((old self).has_map() or old @phase == :scanning(cell_count))

  // Reads show a request only from the step that acknowledges it.
  claim if @phase is :written(_, _) {
    (old self).has_map() and every page: Page { @read(page) == (old self).read(page) }
  }

  // Rule 5: the card never jams.
  //
  // With power and a request to do, the card always has a next step.
  claim (result is none) == (old @phase is :off or (old @phase is :ready and offered is none))
  claim (@phase is :off) == (old @phase is :off)

  // And each step brings the request's acknowledgment nearer, so it can't clean for ever.
  claim if result is some(event) and not event.is_acknowledgment() {
    0 < @steps_left() < (old self).steps_left()
  }

  // Rule 6: the counters say what really happened.
  //
  // The events tell of every write that the chip begins.
  claim @chip.moves_begun() == (old @chip).moves_begun() + Int(result is some(:began_move(_, _, _)))
  claim @chip.values_begun()
    == (old @chip).values_begun() + Int(@phase is :writing(_, record) and record.value is not none)
  claim @chip.markers_begun()
    == (old @chip).markers_begun()
      + Int(result is some(:began_write(_, record)) and record.value is none)
  claim @chip.cuts() == (old @chip).cuts()

  // Rule 8: a marker is current exactly while it's needed.
  //
  // The start of an erase leaves the map alone, so no marker goes stale before its end.
  claim if @phase is :erasing { @ram.map == old @ram.map }

  // Rule 9: a scan goes forward only, and never skips a readable label.
  //
  // It skips the rest of a block exactly when no label is left in that.
  claim if old @phase is :scanning(at) and at < cell_count {
    result is some(:scanned(cell, _, skipped))
      and cell == at
      and skipped
        == if has_label_from(@chip.cells, at) { 0 } else { block_size - 1 - at % block_size }
      and @phase == :scanning(at + 1 + skipped)
  }

  // So it never passes over a readable cell.
  claim if old @phase is :scanning(at) and @phase is :scanning(next) {
    at < next and every passed in at + 1..next { @chip.cells[passed] is not :written(_) }
  }

  // README.md's rules on cleaning: when it starts, which block it takes, and how blocks age.
  //
  // A cleaning starts only when a request has nowhere to go, and takes the policy's block.
  claim if @phase is :cleaning(job) and old @phase is not (:cleaning(_) | :moving(_, _)) {
    offered is not none
      and not has_fresh_cell(old @chip.cells, old @ram.spare)
      and @policy.is_best((old self).summaries(), old @ram.spare, job.victim)
  }

  claim if result is some(:chose_victim(block, survivors)) {
    @phase == :cleaning(Cleaning { victim: block })
      and survivors == (old self).summaries()[block].current_pages
  }

  // That block is the one that's emptied and erased.
  claim if old @phase is :cleaning(job) | :moving(job, _) {
    (@phase is :cleaning(next) | :moving(next, _) and next.victim == job.victim)
      or @chip.work == :erasing(job.victim)
  }

  // Ages are measured in versions. Each write or marker takes the next, and a scan goes on from the
  // highest that it found.
  claim if (old self).has_map() {
    @ram.last_version == old @ram.last_version + Int(@phase is :writing(_, _))
  }

  claim if old @phase == :scanning(cell_count) { @ram.last_version == highest_version(@chip.cells) }

  match @phase {
    :ready => {
      request = try offered
      if request.is_delete() and @read(request.page) is none { return :already_empty(request.page) }
      at = @fresh_cell() else return @start_cleaning()
      @start_write(at, request)
    }
    :writing(at, record) => @finish_write(at, record)
    :written(at, record) => @acknowledge(at, record)
    :cleaning(job) => @continue_cleaning(job)
    :moving(job, record) => @finish_move(job, record)
    :erasing => @finish_erase()
    :off => none
    :scanning(done) => if done < cell_count { @scan(done) } else { @choose_spare() }
    :spare_is_dirty => @start_erase(@ram.spare)
  }
}

pub fn Card.cut_power(edit self) {
  // Rule 4: nothing in RAM survives, and the chip stays as it was.
  claim @ram == Ram {} and @phase is :off and @chip.cells == old @chip.cells

  // It's a new card around the old chip, so a field that's added later can't survive either.
  claim identical(self, Card { policy: old @policy, chip: @chip, phase: :off })

  // Outside recovery, it's the spare that a scan would find nothing current in.
  prove if @phase is not (:off | :scanning(_) | :spare_is_dirty) {
    is_outranked(@chip.cells, @ram.spare)
  }

  @chip.cut_power()
  @ram = Ram {}
  @phase = :off
}

pub fn Card.restore_power(edit self) {
  if @phase is :off { @phase = :scanning(0) }
}

// The first erased cell outside the spare.
pub fn Card.fresh_cell(self) -> Address? {
  for at in 0..cell_count {
    if @chip.cells[at] is :erased and block_of(at) != @ram.spare { return at }
  }

  none
}

// Returns the record in a cell if the map points to it.
pub fn Card.current_at(self, at: Address) -> Record? {
  record = try @chip.record_at(at)
  if @ram.map[record.page] == at { record } else { none }
}

fn Card.start_write(edit self, at: Address, request: Request) -> Event {
  proved require @phase is :ready and @chip.cells[at] is :erased and at / block_size != @ram.spare
  proved require at % block_size == 0 or @chip.cells[at - 1] is not :erased
  proved require request.value is not none or @read(request.page) is not none

  // Versions count the host's writes and markers that have reached the chip, which is what ages are
  // measured in.
  claim result is :began_write(_, record)
    and record.version == old @ram.last_version + 1
    and record.version > highest_version(old @chip.cells)

  @ram.last_version = one_more(@ram.last_version)
  record = Record { page: request.page, version: @ram.last_version, value: request.value }
  @chip.start_write(at, record)
  @phase = :writing(at, record)
  :began_write(at, record)
}

fn Card.finish_write(edit self, at: Address, record: Record) -> Event {
  proved require @phase == :writing(at, record)

  @chip.finish()
  @phase = :written(at, record)
  :finished_write(at, record)
}

fn Card.acknowledge(edit self, at: Address, record: Record) -> Event {
  proved require @phase == :written(at, record)

  stale = replace(edit @ram.map[record.page], at)
  @phase = :ready
  :acknowledged(at, record, stale)
}

// What the policy is told about each block.
pub fn Card.summaries(self) -> [Summary; block_count] {
  proved require @phase is :ready
  claim every block in 0..block_count { is_true_summary(@chip, @ram, block, result[block]) }

  var blocks = [@summary(0); block_count]
  for block in 1..block_count { blocks[block] = @summary(block) }
  blocks
}

fn Card.summary(self, block: Block) -> Summary {
  proved require @phase is :ready
  claim is_true_summary(@chip, @ram, block, result)

  var current_pages = 0, newest = 0
  for offset in 0..block_size {
    at = address_of(block, offset)
    if @current_at(at) is not none { current_pages += 1 }
    if @chip.record_at(at) is some(record) { newest = max(newest, record.version) }
  }

  Summary { current_pages, age: @ram.last_version - newest, erases: @chip.erase_counts[block] }
}

fn Card.start_cleaning(edit self) -> Event {
  proved require @phase is :ready and not has_fresh_cell(@chip.cells, @ram.spare)
  claim @steps_left() < (old self).steps_left()

  blocks = @summaries()
  victim = @policy.choose(blocks, @ram.spare)
  proof choice_is_progress(@policy, @chip, @ram, blocks, victim)
  @phase = :cleaning(Cleaning { victim })
  :chose_victim(victim, blocks[victim].current_pages)
}

// Starts to move the victim's next survivor, or to erase the victim if it has none left.
fn Card.continue_cleaning(edit self, job: Cleaning) -> Event {
  proved require @phase == :cleaning(job)
  claim @steps_left() < (old self).steps_left()

  for offset in job.done..block_size {
    if @current_at(address_of(job.victim, offset)) is some(original) {
      return @start_move(Cleaning { ..job, done: offset }, original)
    }
  }

  @start_erase(job.victim)
}

fn Card.start_move(edit self, job: Cleaning, original: Record) -> Event {
  proved require @phase is :cleaning(before) and job == Cleaning { ..before, done: job.done }
  proved require @phase is :cleaning(before) and before.done <= job.done < block_size
  proved require @current_at(job.victim * block_size + job.done) == original
  proved require is_unmapped(@ram, job.victim * block_size, job.victim * block_size + job.done)
  claim @steps_left() < (old self).steps_left()

  record = Record { ..original, moves: one_more(original.moves) }
  to = address_of(@ram.spare, job.moved)
  @chip.start_write(to, record)
  @phase = :moving(job, record)
  :began_move(address_of(job.victim, job.done), to, record)
}

fn Card.finish_move(edit self, job: Cleaning, record: Record) -> Event {
  proved require @phase == :moving(job, record)
  claim every page: Page { @stored(page) == (old self).stored(page) }
  claim @steps_left() < (old self).steps_left()

  to = address_of(@ram.spare, job.moved)
  @chip.finish()
  @ram.map[record.page] = to
  @phase = :cleaning(Cleaning { ..job, done: job.done + 1, moved: job.moved + 1 })
  :finished_move(address_of(job.victim, job.done), to, record)
}

// The block becomes the spare, and what's left of the old spare is open to the host's requests.
fn Card.start_erase(edit self, block: Block) -> Event {
  proved require (@phase is :cleaning(job) and block == job.victim)
    or (@phase is :spare_is_dirty and block == @ram.spare)
  proved require is_unmapped(@ram, block * block_size, (block + 1) * block_size)
  claim every page: Page { @stored(page) == (old self).stored(page) }
  claim @steps_left() < (old self).steps_left()

  @chip.start_erase(block)
  @ram.spare = block
  @phase = :erasing
  proof erase_is_progress(@policy, old @chip, old @ram, old @phase, @chip, block)
  :began_erase(block)
}

fn Card.finish_erase(edit self) -> Event {
  proved require @phase is :erasing
  claim @steps_left() < (old self).steps_left()

  @chip.finish()
  released = release_markers(edit @ram, @chip)
  @phase = :ready
  :finished_erase(@ram.spare, released)
}

// Empties the map's entry for each marker that has no older value left to hide.
fn release_markers(edit ram: Ram, chip: Chip) -> Released {
  claim ram.last_version == old ram.last_version and ram.spare == old ram.spare
  claim every page in 0..page_count { ram.map[page] == kept_entry(chip.cells, (old ram).map[page]) }

  var released = [false; cell_count]
  for page in 0..page_count {
    invariant every other in 0..page_count {
      ram.map[other]
        == if other < page {
          kept_entry(chip.cells, (old ram).map[other])
        } else {
          (old ram).map[other]
        }
    }

    at = ram.map[page] else continue
    if chip.record_at(at) is some(record)
        and record.is_marker()
        and not chip.has_older_value(record) {
      ram.map[page] = none
      released[at] = true
    }
  }

  released
}

// The higher version wins. Between copies of one version, the one that was moved less wins, which
// undoes a cleaning that was cut short. Otherwise both blocks would hold current pages, and with no
// spare, a few more cuts could tear the last erased cells and jam the card for good.
fn outranks(a: Record, b: Record) -> Bool {
  a.version > b.version or (a.version == b.version and a.moves < b.moves)
}

fn Card.scan(edit self, at: Address) -> Event {
  proved require @phase == :scanning(at)
  claim never panics

  finding = match @chip.cells[at] {
    :erased => Finding.blank
    :torn => :unreadable
    :written(record) => @judge(record)
  }

  if finding is :first_copy(record) | :replaces(_, record, _) {
    @ram.map[record.page] = at
    @ram.last_version = max(@ram.last_version, record.version)
  }

  skipped = @cells_to_skip(at)
  @phase = :scanning(at + 1 + skipped)
  :scanned(at, finding, skipped)
}

// A block is written in order, so an erased cell is the end of its data. A torn one may not be,
// since the card goes on writing after it, and skipping those writes would lose them.
fn Card.cells_to_skip(self, at: Address) -> Int {
  claim result == if has_label_from(@chip.cells, at) { 0 } else { block_size - 1 - at % block_size }

  rest = @chip.cells[at + 1..(block_of(at) + 1) * block_size]
  match @chip.cells[at] {
    :erased => rest.size
    :torn if rest.all(cell => cell is not :written(_)) => rest.size
    else => 0
  }
}

fn Card.judge(self, record: Record) -> Finding {
  best_at = @ram.map[record.page] else return :first_copy(record)
  best = @chip.record_at(best_at) else panic("the map points only to readable cells")
  if outranks(record, best) {
    :replaces(best_at, record, best)
  } else {
    :loses_to(best_at, record, best)
  }
}

// Of the blocks that hold nothing current, takes the last with the most erased cells.
fn Card.choose_spare(edit self) -> Event {
  proved require @phase == :scanning(cell_count)

  // However the cuts fell, there is such a block.
  claim never panics
  claim is_best_spare(@chip.cells, @ram, @ram.spare)

  // Recovery wears no block if one is blank already.
  claim (@phase is :ready) == any block in 0..block_count { is_blank_from(@chip.cells, block, 0) }

  // This comes first, since a block that holds only stale markers can be the spare.
  released = release_markers(edit @ram, @chip)
  var best: Block? = none
  for block in 0..block_count {
    invariant if best is some(chosen) { chosen < block and is_free(@ram, chosen) }
    invariant every other in 0..block {
      if is_free(@ram, other) {
        best is some(chosen) and is_no_better(@chip.cells, other, chosen)
      }
    }

    if @ram.points_into(block) { continue }
    if best is some(other) and @chip.erased_count(other) > @chip.erased_count(block) { continue }
    best = block
  }

  spare = best else panic("some block always holds nothing current")
  is_blank = @chip.erased_count(spare) == block_size
  prove is_blank == is_blank_from(@chip.cells, spare, 0)
  @ram.spare = spare
  @phase = if is_blank { :ready } else { :spare_is_dirty }
  :chose_spare(spare, is_blank, released)
}

fn Ram.points_into(self, block: Block) -> Bool {
  @map.any(entry => entry is some(at) and block_of(at) == block)
}
