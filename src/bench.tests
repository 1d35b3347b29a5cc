// These tests watch the chip from outside, and judge it by the words of the spec. They work out
// what's current from the labels, and never take that from the card's map.
import random
import ./chip { Cell, block_count, block_size, cell_count }
import ./request_list
import ./test_lists { built_in_list, list_of }

type Watcher {
  bench: Bench,
  last_acknowledged: [Value?; page_count] = [none; page_count],
  acknowledged_count: Int = 0,
  // Whether the request that's waiting has been finished on the chip, and whether a cut came after.
  has_landed: Bool = false,
  was_cut_after_landing: Bool = false,
  was_written: [Bool; cell_count] = [false; cell_count],
  chip_writes: Int = 0,
  copies: Int = 0,
  markers: Int = 0,
  deletes: Int = 0,
  cuts: Int = 0,
  // The cells that the scan since the last cut has read, in order.
  cells_read: List<Int> = [],
  erases: [Size; block_count] = [0; block_count],
}

fn watch(requests: Frozen<List<Request>>, policy: Policy) -> Watcher {
  Watcher { bench: Bench.new(requests, policy) }
}

fn newest_version(cells: [Cell], page: Page) -> Int? {
  cells
    .filter_map(cell => if cell is :written(r) and r.page == page { r.version } else { none })
    .max()
}

fn has_value(cells: [Cell], page: Page) -> Bool {
  cells.any(cell => cell is :written(r) and r.page == page and r.value is not none)
}

// A page's newest version is current, unless it's a marker with no older value left.
fn current_version(cells: [Cell], page: Page) -> Int? {
  if has_value(cells, page) { newest_version(cells, page) } else { none }
}

// The cells that a scan reads, in order. In each block, that's up to its last label, and one more.
fn cells_to_read(cells: [Cell]) -> List<Int> {
  var wanted = List<Int>()
  for block in 0..block_count {
    start = block * block_size
    last_label = cells[start..start + block_size].find_last_where(cell => cell is :written(_))
    count = if last_label is some(offset) { min(offset + 2, block_size) } else { 1 }
    for offset in 0..count { wanted.push(start + offset) }
  }

  wanted
}

fn Watcher.scan_steps(self) -> Int { cells_to_read(@bench.card.chip.cells).size + 1 }

// Takes a step, checks every rule, and returns false if there was nothing to do.
fn Watcher.step(edit self) -> Bool {
  before = @bench.card.chip
  map_before = @bench.card.ram.map
  event = @bench.step() else return false
  after = @bench.card.chip
  match (before.work, after.work) {
    (:idle, :writing(at, record)) => {
      expect not @was_written[at]
      @was_written[at] = true
      @chip_writes += 1
      if newest_version(before.cells, record.page) == record.version {
        expect current_version(before.cells, record.page) == record.version
        @copies += 1
      } else if record.value is none {
        @markers += 1
      }
    }
    (:idle, :erasing(block)) => {
      @erases[block] += 1
      for page in 0..page_count {
        if current_version(before.cells, page) is some(version) {
          expect newest_version(after.cells, page) == version
        }
      }
    }
    (:writing(_, record), :idle) if record.moves == 0 => @has_landed = true
    (:erasing(block), :idle) => {
      for offset in 0..block_size { @was_written[block * block_size + offset] = false }
    }
    else => {}
  }

  if event is :acknowledged(_, _, _) | :already_empty(_) {
    request = @bench.requests.value[@acknowledged_count]
    @last_acknowledged[request.page] = request.value
    @acknowledged_count += 1
    if request.value is none { @deletes += 1 }
    @has_landed = false
    @was_cut_after_landing = false
  }

  if event is :scanned(at, _, skipped) {
    @cells_read.push(at)
    expect @bench.card.phase == :scanning(at + skipped + 1)
    expect after.cells[at + 1..at + skipped + 1].all(cell => cell is not :written(_))
  }

  if event is :chose_spare(_, _, _) { expect @cells_read == cells_to_read(after.cells) }

  // Only the scan keeps the host waiting.
  expect @bench.card.has_map() == (event is not :scanned(_, _, _))
  if @bench.card.has_map() { @expect_reads() }
  match event {
    :began_erase(_) => expect @bench.card.ram.map == map_before
    :finished_write(_, _) | :scanned(_, _, _) => {}
    else => @expect_map()
  }

  expect @bench.counters.moves == @copies and @bench.counters.cuts == @cuts
  expect @erases == after.erase_counts and @bench.requests_done == @acknowledged_count
  expect @bench.counters.markers == @markers and @bench.deletes_done == @deletes
  if not (@bench.card.phase is :writing(_, record) | :written(_, record)
      and record.value is not none) {
    expect @chip_writes == @bench.requests_done - @deletes + @bench.counters.extra_writes()
  }

  true
}

fn Watcher.expect_reads(self) {
  sent = @bench.requests.value.get(@acknowledged_count)
  for page in 0..page_count {
    promised = @last_acknowledged[page]
    right = if @was_cut_after_landing and sent?.page == page { sent?.value } else { promised }
    expect @bench.card.read(page) == right
    expect @bench.check(page) == if right == promised { :as_acknowledged } else { :ahead }
  }
}

fn Watcher.expect_map(self) {
  chip = @bench.card.chip
  for page, entry in @bench.card.ram.map {
    mapped = if entry is some(at) { chip.record_at(at)?.version } else { none }
    expect mapped == current_version(chip.cells, page) and (entry is none) == (mapped is none)
  }
}

fn Watcher.take_steps(edit self, count: Int) {
  for _ in 0..count { _ = @step() }
}

fn Watcher.cut(edit self) {
  @was_cut_after_landing = @has_landed
  @cuts += 1
  @cells_read.clear()
  @bench.switch_power()
  @bench.switch_power()
}

// The most steps that README.md allows for the next request.
fn Watcher.step_limit(self) -> Int {
  most = @erases.max() else panic("the chip has blocks")
  match @bench.card.policy {
    :greedy | :cost_benefit => 49
    :round_robin => 126
    :even_wear => 126 + 11 * @erases.sum(count => most - count)
  }
}

// With the power left on, the whole list has to get written.
fn Watcher.finish(edit self) {
  var steps_waited = 0, limit = @step_limit()
  loop {
    done = @bench.requests_done
    if not @step() { break }
    steps_waited = if @bench.requests_done > done { 0 } else { steps_waited + 1 }
    expect steps_waited < limit
    if steps_waited == 0 { limit = @step_limit() }
  }

  expect @acknowledged_count == @bench.requests.value.size
}

fn tour() -> Frozen<List<Request>> { built_in_list("Tour").requests }

// The start of the tour, which fills the card, and then requests of which about a third are
// deletes.
fn with_deletes(edit rng: random.Rng, count: Int) -> Frozen<List<Request>> {
  var requests = copy tour().value[..28]
  for _ in 0..count {
    page = rng.below(if rng.below(2) == 0 { 4 } else { page_count })
    requests.push(Request { page, value: if rng.below(3) == 0 { none } else { rng.below(100) } })
  }

  Frozen.of(requests)
}

type Gap = Int where 0 <= it <= 60

test "every built-in list gets written under every policy" {
  var watcher = watch(each(request_list.built_in()).requests, each(Policy.all))
  watcher.finish()
  expect watcher.bench.counters.cut_off_writes == 0
}

test "a cut at any step of the tour loses nothing" {
  var watcher = watch(tour(), each(Policy.all))
  while watcher.step() {
    var branch = copy watcher
    branch.cut()
    branch.finish()
  }
}

test "a storm of cuts, in scans and erases too, loses nothing and jams nothing" {
  var rng = random.new(each(1..=3))
  var watcher = watch(built_in_list(each("Hot and cold", "Random")).requests, each(Policy.all))
  for _ in 0..500 {
    watcher.take_steps(watcher.scan_steps() - 3 + rng.below(20))
    watcher.cut()
  }

  expect watcher.bench.requests_done > 100 and watcher.bench.counters.cuts == 500
  watcher.finish()
}

test "a cut at any step among deletes loses nothing and brings nothing back" {
  var rng = random.new(1)
  var watcher = watch(with_deletes(edit rng, 40), each(Policy.all))
  watcher.take_steps(28 * 3)
  while watcher.step() {
    var branch = copy watcher
    branch.cut()
    branch.finish()
  }
}

test "a storm of cuts among deletes brings nothing back and jams nothing" {
  var rng = random.new(each(1..=5))
  var watcher = watch(with_deletes(edit rng, 1000), each(Policy.all))
  for _ in 0..500 {
    watcher.take_steps(watcher.scan_steps() - 3 + rng.below(20))
    watcher.cut()
  }

  expect watcher.deletes > 50
  watcher.finish()
}

test "a card with whole blocks of cold pages still takes every write" {
  cold = List<Request>.filled_by(page_count, page => Request { page, value: 1 })
  var watcher =
    watch(Frozen.of(cold + List.filled(300, Request { page: 19, value: 2 })), each(Policy.all))
  watcher.finish()
}

test "cuts that wear one block far beyond the others only delay the next write" {
  var watcher = watch(tour(), each(Policy.all))
  for _ in 0..100 {
    while watcher.bench.card.phase is not :erasing { expect watcher.step() }
    watcher.cut()
  }

  expect watcher.erases.max() == 100 and watcher.bench.requests_done == 28
  watcher.finish()
}

test "any writes survive any cuts" (policy: Policy, more: List<Request>, gaps: List<Gap>) {
  // The start of the tour leaves no room, so that even a few more requests need cleaning.
  var watcher = watch(Frozen.of(tour().value[..28] + more), policy)
  watcher.take_steps(28 * 3)
  for gap in gaps {
    watcher.take_steps(gap)
    watcher.cut()
  }

  watcher.finish()
}

test "a write that's cut off is counted as extra, and is sent again" {
  var bench = Bench.new(Frozen.of([Request { page: 0, value: 5 }]), :greedy)
  for _ in 0..each(1, 2) { _ = bench.step() }
  bench.switch_power()
  expect bench.step() is none and bench.acknowledged[0] is none
  bench.switch_power()
  bench.finish()
  expect bench.counters == Counters { cut_off_writes: 1, cuts: 1 } and bench.acknowledged[0] == 5
}

test "a marker that a cut catches is counted once, and is written again only if it was torn" {
  var bench = Bench.new(list_of("A=1 A=-").requests, :greedy)
  (steps, markers) = each((4, 2), (5, 1))
  for _ in 0..steps { _ = bench.step() }
  bench.switch_power()
  bench.switch_power()
  bench.finish()
  expect bench.counters == Counters { markers, cuts: 1 } and bench.deletes_done == 1
}
