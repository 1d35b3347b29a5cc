import random
import extra/tui
import ./card { Request }
import ./policy { Policy }
import ./test_lists { built_in_list, list_of }
import ./timeline { Timeline }

fn tour_after(steps: Int) -> Timeline {
  var timeline = Timeline.new(built_in_list("Tour").requests, :greedy)
  for _ in 0..steps { _ = timeline.step() }
  timeline
}

fn timeline_of(list: Str, policy: Policy = :greedy) -> Timeline {
  Timeline.new(list_of(list).requests, policy)
}

fn Timeline.take_steps(edit self, count: Int) {
  for _ in 0..count { expect @step() }
}

fn Timeline.cut_and_restore(edit self) {
  @switch_power()
  @switch_power()
}

fn said(timeline: Timeline) -> Text { describe(timeline.now.latest, timeline.now.bench).body }

// The tour's first 28 writes take three steps each.
const first_cleaning = 28 * 3 + 1

// How the label that the scan has just read compares with the one that the map had for its page.
fn true_words(found: Record, best: Record) -> Str {
  if found.version > best.version { return "is newer" }
  if found.version < best.version { return "is older" }
  if found.moves < best.moves { return "moved less, so it wins" }
  if found.moves > best.moves { return "moved more, so it's stale" }
  "moved just as often"
}

const digits = ascii_set("0123456789")

// Makes each version as long as those of a list of a million.
fn with_long_versions(text: Str) -> Text {
  parts = text.split('#').list()
  parts[0] + parts[1..].map(part => "#9999999" + part[part.bytes.skip(0, digits)..]).join("")
}

test "an acknowledgment names the copy that went stale" {
  expect said(tour_after(3)).ends_with("It's the first copy of A, so nothing goes stale.")
  expect said(tour_after(9)).starts_with(
    "The map points A to 0.2, and the write is acknowledged. The old copy at 0.0 is now stale."
  )
}

test "a cleaning names its policy, its block and its survivors" {
  expect said(tour_after(first_cleaning)).ends_with(
    "Greedy takes the block with the fewest current pages. That's block 0, with 2 survivors to move first."
  )
}

test "each step of a cleaning, and of the write after it, names the right places" {
  (steps, words) = each(
    (1, "A#3 at 0.2 is still current, so the card starts to copy it to 7.0 in the spare."),
    (2, "The copy of A#3 is complete. The map points to 7.0, so the original at 0.2 is stale."),
    (5, "Block 0 holds nothing current, so it's safe to erase."),
    (6, "Block 0 is blank."),
    (7, "sends A=12. The card starts to write it to the fresh page 7.2, with the label A#29."),
    (8, "A#29 is safe on the chip at 7.2"),
  )
  expect said(tour_after(first_cleaning + steps)).contains(words)
}

test "a cut says what it caught" {
  (steps, words) = each(
    (0, "the chip is unharmed"),
    (1, "Page 0.0 is torn"),
    (2, "A#1 reached the chip"),
    (first_cleaning, "Block 0 was being cleaned"),
    (first_cleaning + 1, "The copy of A#3 is torn, but its original is safe in block 0"),
    (first_cleaning + 5, "half erased"),
  )
  var timeline = tour_after(steps)
  timeline.switch_power()
  expect said(timeline).contains(words)
}

test "the scan tells an old version from a leftover copy" {
  var timeline = tour_after(first_cleaning + 2)
  timeline.switch_power()
  timeline.switch_power()
  for _ in 0..3 { _ = timeline.step() }
  expect said(timeline) == "A#3 is newer than the copy at 0.0, so the map points here instead."
  for _ in 3..29 { _ = timeline.step() }
  expect said(timeline).starts_with("A#3 is at 0.2 too. This one was moved more, so it's stale.")
}

test "a scan says what each page holds, and whether its spare needs an erase" {
  (cut_at, steps, words) = each(
    (3, 1, "A#1 is the first A that the scan has seen"),
    (3, 2, "This page is erased"),
    (1, 1, "This page was torn"),
    (3, 10, "Block 7 holds nothing current, so it's the spare. It's already blank."),
    (first_cleaning + 1, 30, "so it's the spare. It has to be erased first."),
  )
  var timeline = tour_after(cut_at)
  timeline.cut_and_restore()
  timeline.take_steps(steps)
  expect said(timeline).contains(words)
}

test "an erased page says which pages are skipped, and why" {
  (written, pages) = each((0, "0.1 to 0.3"), (1, "0.2 and 0.3"), (2, "0.3"))
  var timeline = tour_after(3 * written)
  timeline.cut_and_restore()
  expect said(timeline).starts_with("The card wakes") and not said(timeline).contains("every page")
  timeline.take_steps(written + 1)
  expect said(timeline)
    == "This page is erased, so it has no label. A block is written in order, so its data ends here, and the scan skips {pages}."
}

test "the scan doesn't take a finished cleaning's copy for a leftover" {
  var timeline = Timeline.new(built_in_list("Hot and cold").requests, :even_wear)
  timeline.take_steps(382)
  expect timeline.now.latest is :stepped(:finished_move(19, 15, _))

  // The cut leaves four copies in block 3, and recovery takes another spare. The cleaning is then
  // done again into block 5, and this time it finishes.
  timeline.cut_and_restore()
  timeline.take_steps(46)
  expect timeline.now.latest is :stepped(:finished_erase(4, _))
    and timeline.now.bench.card.current_at(20)?.version == 17

  timeline.cut_and_restore()
  timeline.take_steps(18)
  expect said(timeline)
    == "Q#17 is at 3.0 too, and has been moved just as often. Either would do, so the map keeps the first."
}

test "whatever was cut before, the scan gives the reason that the two labels show" {
  var rng = random.new(1), reasons = Set<Text>()
  for each_policy in Policy.all {
    var timeline = Timeline.new(built_in_list("Hot and cold").requests, each_policy)
    loop {
      before = timeline.now.bench.card
      if before.phase is :cleaning(_) | :moving(_, _) | :erasing and rng.below(12) == 0 {
        timeline.cut_and_restore()
        continue
      }

      if not timeline.step() { break }
      :stepped(:scanned(at, _, _)) = timeline.now.latest else continue
      found = before.chip.record_at(at) else continue
      best_at = before.ram.map[found.page] else continue
      words = true_words(found, before.chip.record_at(best_at) else panic("it's mapped"))
      expect said(timeline).contains(words) and said(timeline).contains("at {place(best_at)}")
      reasons.add(words)
    }
  }

  expect reasons.size == 5
}

test "a torn page says what's skipped, or why nothing is" {
  (before, after, remark) = each(
    (
      2,
      0,
      " No later page in the block has a readable label, so its data ends here, and the scan skips 0.3.",
    ),
    (2, 1, " But the card went on writing in this block after that cut, so the scan reads on."),
    (3, 1, ""),
  )
  var timeline = tour_after(3 * before + 1)
  timeline.cut_and_restore()
  timeline.jump(:next_request)
  timeline.take_steps(3 * after)
  timeline.cut_and_restore()
  timeline.take_steps(before + 1)
  expect said(timeline)
    == "This page was torn by a cut. Its label fails its checksum, so it's skipped.{remark}"
}

test "each step of a delete says what it does, and why" {
  (steps, words) = each(
    (1, "A already reads -, since the map has no entry for it."),
    (5, "kept only in RAM is lost at a cut"),
    (5, "starts to write the marker A#2 to the fresh page 0.1."),
    (6, "The marker A#2 is safe on the chip at 0.1"),
    (7, "to the marker at 0.1, and the delete is acknowledged. The value at 0.0 is now stale"),
    (4, "A had no entry in the map, so nothing goes stale."),
    (8, "since the map points to its marker at 0.1. So the delete is acknowledged at once"),
    (11, "The marker at 0.1 is now stale, since this write outranks every older value."),
  )
  var timeline = timeline_of("A=- A=1 A=- A=- A=2")
  timeline.take_steps(steps)
  expect said(timeline).contains(words)
}

test "a cut says what became of a marker" {
  (steps, words) = each(
    (4, "The marker at 0.1 is torn, so the old value stands."),
    (5, "The marker A#2 reached the chip, but the host wasn't told"),
  )
  var timeline = timeline_of("A=1 A=-")
  timeline.take_steps(steps)
  timeline.switch_power()
  expect said(timeline).contains(words)
}

test "the scan says when it reads a marker" {
  var timeline = timeline_of("A=1 A=-")
  timeline.jump(:end)
  timeline.cut_and_restore()
  timeline.take_steps(1)
  expect not said(timeline).contains("marker")
  timeline.take_steps(1)
  expect said(timeline).starts_with("A#2 is newer than the copy at 0.0")
    and said(timeline).contains("It's a marker")
}

test "a marker's move names the value that needs it, and one in another block if there is one" {
  // Round robin's first cleaning takes block 0, and greedy's takes block 1.
  (policy, start, words) = each(
    (
      Policy.round_robin,
      "A=1 A=2 A=- B=1 C=1 D=1 E=1 F=1",
      "A#3 at 0.2 is still current, because the old value A#2 is still readable at 0.1.",
    ),
    (
      Policy.greedy,
      "A=1 B=1 C=1 D=1 A=2 A=3 A=4 A=-",
      "A#8 at 1.3 is still current, because the old value A#1 is still readable at 0.0.",
    ),
  )
  var timeline = timeline_of(
    "{start} G=1 H=1 T=1 T=1 I=1 J=1 T=1 T=1 K=1 L=1 T=1 T=1 M=1 N=1 T=1 T=1 O=1 P=1 T=1 T=1 T=1",
    policy,
  )
  timeline.jump(:next_cleaning)
  timeline.take_steps(1)
  expect said(timeline).contains(words) and said(timeline).ends_with("copy it to 7.0.")
  timeline.take_steps(1)
  expect said(timeline).starts_with("The copy of the marker")
}

test "the end of an erase or a scan says which markers go stale, and why" {
  (start, words) = each(
    (
      "A=1 T=1 T=1 T=1 A=- T=1 T=1 T=1",
      "The marker A#5 at 1.0 goes stale and leaves the map, since no older value of A is left.",
    ),
    (
      "A=1 B=1 T=1 T=1 B=- A=- T=1 T=1",
      "The markers for A, B go stale and leave the map, since no older value of theirs is left.",
    ),
  )
  var timeline = timeline_of(start + " T=1".repeat(21), :round_robin)
  timeline.jump(:next_cleaning)
  timeline.take_steps(1)
  if each(false, true) {
    timeline.take_steps(1)
  } else {
    timeline.cut_and_restore()
    timeline.jump(:next_request)
  }

  expect said(timeline).contains(words)
}

test "among deletes and cuts, every caption fits the four lines of its panel" {
  var rng = random.new(1), requests = List<Request>(), captions = Set<Text>()
  for index in 0..600 {
    // Runs of deletes let many markers go stale at once.
    is_delete = rng.below(8) < if index / 30 % 2 == 0 { 1 } else { 7 }
    requests.push(Request { page: rng.below(20), value: if is_delete { none } else { 99 } })
  }

  var timeline = Timeline.new(Frozen.of(requests), each(Policy.all))
  while timeline.now.bench.pending() is not none {
    if timeline.now.bench.card.phase is :off or rng.below(40) == 0 {
      timeline.switch_power()
    } else {
      timeline.take_steps(1)
    }

    captions.add(with_long_versions(said(timeline)))
  }

  for text in captions { expect tui.wrap([tui.Run { text }], 54).size <= 4 }
  expect captions.any(
    text => text.starts_with("The markers for") and text.contains("it's the spare")
  )
}

test "too many stale markers to name are counted" {
  var timeline =
    timeline_of(["A", "B", "C", "D", "E", "F", "G"].map(name => "{name}=1 {name}=-").join(" "))
  timeline.jump(:end)
  chip = timeline.now.bench.card.chip
  var released = [false; cell_count]
  for index in 0..6 { released[2 * index + 1] = true }
  expect describe_release(released, chip).starts_with("The markers for A, B, C, D, E, F go stale")
  released[13] = true
  expect describe_release(released, chip).starts_with("7 markers go stale")
}
