import random
import ./timeline { Timeline }
import ./write_list

fn tour_after(steps: Int) -> Timeline {
  var run = Timeline.new(write_list.built_in()[0].writes, :greedy)
  for _ in 0..steps { _ = run.step() }
  run
}

fn said(run: Timeline) -> Text { describe(run.latest, run.bench.card.policy).body }

// The tour's first 28 writes take three steps each.
const first_cleaning = 28 * 3 + 1

test "an acknowledgment names the copy that went stale" {
  expect said(tour_after(3)).ends_with("It's the first copy of A, so nothing goes stale.")
  expect said(tour_after(9)).starts_with(
    "The map points A to 0.2, and the write is acknowledged. The old copy at 0.0 is now stale."
  )
}

test "a cleaning names its policy, its block and its survivors" {
  expect said(tour_after(first_cleaning)).ends_with(
    "Greedy takes the block with the fewest current pages. That's block 0, with 2 survivors to move first."
  )
}

test "each step of a cleaning, and of the write after it, names the right places" {
  (steps, words) = each(
    (1, "A#3 at 0.2 is still current, so the card starts to copy it to 7.0 in the spare."),
    (2, "The copy of A#3 is complete. The map points to 7.0, so the original at 0.2 is stale."),
    (5, "Block 0 holds nothing current, so it's safe to erase."),
    (6, "Block 0 is blank."),
    (7, "sends A=12. The card starts to write it to the fresh page 7.2, with the label A#29."),
    (8, "A#29 is safe on the chip at 7.2"),
  )
  expect said(tour_after(first_cleaning + steps)).contains(words)
}

test "a cut says what it caught" {
  (steps, words) = each(
    (0, "the chip is unharmed"),
    (1, "Page 0.0 is torn"),
    (2, "A#1 reached the chip"),
    (first_cleaning, "Block 0 was being cleaned"),
    (first_cleaning + 1, "The copy of A#3 is torn, but its original is safe in block 0"),
    (first_cleaning + 5, "half erased"),
  )
  var run = tour_after(steps)
  run.switch_power()
  expect said(run).contains(words)
}

test "the scan tells an old version from a leftover copy" {
  var run = tour_after(first_cleaning + 2)
  run.switch_power()
  run.switch_power()
  for _ in 0..3 { _ = run.step() }
  expect said(run) == "A#3 is newer than the copy at 0.0, so the map points here instead."
  for _ in 3..29 { _ = run.step() }
  expect said(run).starts_with("A#3 is at 0.2 too. This one was moved more, so it's stale.")
}

fn Timeline.take_steps(edit self, count: Int) {
  for _ in 0..count { expect @step() }
}

fn Timeline.cut_and_restore(edit self) {
  @switch_power()
  @switch_power()
}

test "a scan says what each page holds, and whether its spare needs an erase" {
  (cut_at, steps, words) = each(
    (3, 1, "A#1 is the first A that the scan has seen"),
    (3, 2, "This page is erased"),
    (1, 1, "This page was torn"),
    (3, 33, "Block 7 holds nothing current, so it's the spare. It's already blank."),
    (first_cleaning + 1, 33, "so it's the spare. It has to be erased first."),
  )
  var run = tour_after(cut_at)
  run.cut_and_restore()
  run.take_steps(steps)
  expect said(run).contains(words)
}

test "the scan doesn't take a finished cleaning's copy for a leftover" {
  var run = Timeline.new(write_list.built_in()[1].writes, :even_wear)
  run.take_steps(382)
  expect run.latest is :stepped(:finished_move(19, 15, _))

  // The cut leaves four copies in block 3, and recovery takes another spare. The cleaning is then
  // done again into block 5, and this time it finishes.
  run.cut_and_restore()
  run.take_steps(46)
  expect run.latest is :stepped(:finished_erase(4, _))
    and run.bench.card.current_at(20)?.version == 17

  run.cut_and_restore()
  run.take_steps(21)
  expect said(run)
    == "Q#17 is at 3.0 too, and has been moved just as often. Either would do, so the map keeps the first."
}

// How the label that the scan has just read compares with the one that the map had for its page.
fn true_words(found: Record, best: Record) -> Str {
  if found.version > best.version { return "is newer" }
  if found.version < best.version { return "is older" }
  if found.moves < best.moves { return "moved less, so it wins" }
  if found.moves > best.moves { return "moved more, so it's stale" }
  "moved just as often"
}

test "whatever was cut before, the scan gives the reason that the two labels show" {
  var rng = random.new(1), reasons = Set<Text>()
  for each_policy in Policy.all {
    var run = Timeline.new(write_list.built_in()[1].writes, each_policy)
    loop {
      before = run.bench.card
      if before.phase is :cleaning(_) | :moving(_, _) | :erasing and rng.below(12) == 0 {
        run.cut_and_restore()
        continue
      }

      if not run.step() { break }
      :stepped(:scanned(at, _)) = run.latest else continue
      found = before.chip.record_at(at) else continue
      best_at = before.ram.map[found.page] else continue
      words = true_words(found, before.chip.record_at(best_at) else panic("it's mapped"))
      expect said(run).contains(words) and said(run).contains("at {place(best_at)}")
      reasons.add(words)
    }
  }

  expect reasons.size == 5
}
