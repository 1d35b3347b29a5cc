// Says in plain words what the last step did, and why.
import ./bench { Bench }
import ./card { Event, Finding, Phase, Released }
import ./chip { Address, Block, Chip, Page, Record, block_of, block_size, cell_count }
import ./policy { Policy }
import ./request_list { letter, value_text }
import ./timeline { Happening }

pub data Caption { title: Text, body: Text }

// As in 3.2, for page 2 of block 3.
pub fn place(at: Address) -> Text { "{block_of(at)}.{at % block_size}" }

fn label(record: Record) -> Text { "{letter(record.page)}#{record.version}" }

fn caption(title: Str, sentences: [Text]) -> Caption {
  Caption { title, body: sentences.join(" ") }
}

// `bench` is as the happening left it.
pub fn describe(happening: Happening, bench: Bench) -> Caption {
  match happening {
    :start => caption("A new card", [
      "A flash page can't be overwritten until its whole block is erased, so every write goes to a",
      "fresh page. Press Space to take a step, and x to cut the power whenever you like.",
    ])
    :stepped(event) => describe_step(event, bench)
    :power_cut(phase) => caption("Power cut", [
      "The map was in RAM, and it's gone.",
      damage(phase),
      "Press Space to power up and scan.",
    ])
    :power_restored => caption("Recovery", [
      "The card wakes with an empty map. It will read the labels in each block, and keep the",
      "highest version of each letter. Space takes one step, and Enter finishes the scan.",
    ])
  }
}

fn describe_step(event: Event, bench: Bench) -> Caption {
  card = bench.card
  match event {
    :began_write(at, record) => began_write(at, record)
    :finished_write(at, record) => finished_write(at, record)
    :acknowledged(at, record, stale) => acknowledged(at, record, stale, bench)
    :already_empty(page) => already_empty(page, card.ram.map[page])
    :chose_victim(block, survivors) => chose_victim(block, survivors, card.policy)
    :began_move(from, to, record) => began_move(from, to, record, card.chip)
    :finished_move(from, to, record) => finished_move(from, to, record)
    :began_erase(block) => began_erase(block)
    :finished_erase(block, released) => finished_erase(block, released, card.chip)
    :scanned(at, finding, skipped) => scanned(at, finding, skipped, card.chip)
    :chose_spare(block, is_blank, released) => chose_spare(block, is_blank, released, card.chip)
  }
}

fn began_write(at: Address, record: Record) -> Caption {
  if record.is_marker() {
    return caption("Delete, step 1 of 3", [
      "The host sends {letter(record.page)}=-. A delete that's kept only in RAM is lost at a cut, and",
      "the scan brings the old value back. So the card starts to write the marker {label(record)} to",
      "the fresh page {place(at)}.",
    ])
  }

  caption("Write, step 1 of 3", [
    "The host sends {letter(record.page)}={value_text(record.value)}. The card starts to write it",
    "to the fresh page {place(at)}, with the label {label(record)}. A cut now would tear that page.",
  ])
}

fn finished_write(at: Address, record: Record) -> Caption {
  if record.is_marker() {
    return caption("Delete, step 2 of 3", [
      "The marker {label(record)} is safe on the chip at {place(at)}, but the map doesn't point to it",
      "yet, and the host hasn't been told.",
    ])
  }

  caption("Write, step 2 of 3", [
    "{label(record)} is safe on the chip at {place(at)}, but the map doesn't point to it yet,",
    "and the host hasn't been told.",
  ])
}

fn acknowledged(at: Address, record: Record, stale: Address?, bench: Bench) -> Caption {
  // A marker always leaves a value stale, since none is written for a page that has no value.
  if record.is_marker() and stale is some(before) {
    return caption("Delete, step 3 of 3", [
      "The map points {letter(record.page)} to the marker at {place(at)}, and the delete is acknowledged.",
      "The value at {place(before)} is now stale, so no cleaning will move it. The marker stays until",
      "every older value is erased.",
    ])
  }

  caption("Write, step 3 of 3", [
    "The map points {letter(record.page)} to {place(at)}, and the write is acknowledged.",
    match stale {
      some(before) if bench.card.chip.record_at(before)?.is_marker() == true =>
        "The marker at {place(before)} is now stale, since this write outranks every older value."
      some(before) =>
        "The old copy at {place(before)} is now stale. It takes up room until its block is erased."
      // A deleted page can lose its entry, so this may not be its first write.
      none if bench.deletes_done > 0 =>
        "{letter(record.page)} had no entry in the map, so nothing goes stale."
      none => "It's the first copy of {letter(record.page)}, so nothing goes stale."
    },
  ])
}

fn already_empty(page: Page, entry: Address?) -> Caption {
  caption("Delete, in one step", [
    "The host sends {letter(page)}=-. {letter(page)} already reads -, since the map",
    if entry is some(at) { "points to its marker at {place(at)}." } else { "has no entry for it." },
    "So the delete is acknowledged at once, and nothing is written or cleaned.",
  ])
}

fn chose_victim(block: Block, survivors: Int, policy: Policy) -> Caption {
  caption("Cleaning", [
    "Only the spare has fresh pages left. {policy.title} takes {policy.rule}.",
    "That's block {block}, with {survivors.with_noun("survivor", "survivors")} to move first.",
  ])
}

fn began_move(from: Address, to: Address, record: Record, chip: Chip) -> Caption {
  if record.is_marker() {
    return caption("Cleaning: moving a marker", [
      "The marker {label(record)} at {place(from)} is still current, because",
      "{reason_to_keep(record, block_of(from), chip)}. Without the marker, a scan could",
      "bring that back. The card starts to copy it to {place(to)}.",
    ])
  }

  caption("Cleaning: moving a survivor", [
    "{label(record)} at {place(from)} is still current, so the card starts to copy it to",
    "{place(to)} in the spare. That's an extra write, which the host never asked for.",
  ])
}

fn finished_move(from: Address, to: Address, record: Record) -> Caption {
  if record.is_marker() {
    return caption("Cleaning: moving a marker", [
      "The copy of the marker {label(record)} is complete. The map points to {place(to)}, so the",
      "original at {place(from)} is stale. It counts as a move, like any other, and is shown as ′.",
    ])
  }

  caption("Cleaning: moving a survivor", [
    "The copy of {label(record)} is complete. The map points to {place(to)}, so the original at",
    "{place(from)} is stale. The copy's label counts one more move, shown as ′.",
  ])
}

fn began_erase(block: Block) -> Caption {
  caption("Erasing", [
    "Block {block} holds nothing current, so it's safe to erase. All of its pages go at once,",
    "and the block wears a little.",
  ])
}

fn finished_erase(block: Block, released: Released, chip: Chip) -> Caption {
  if released.has(true) {
    return caption("Erasing", [
      "Block {block} is blank, and is kept as the spare.",
      describe_release(released, chip),
    ])
  }

  caption("Erasing", [
    "Block {block} is blank. It's kept as the spare, so that the next cleaning has somewhere",
    "to move survivors.",
  ])
}

fn scanned(at: Address, finding: Finding, skipped: Int, chip: Chip) -> Caption {
  caption(
    "Recovery: reading {place(at)}",
    [describe_finding(finding)] + marker_remark(at, chip) + skip_remark(at, finding, skipped),
  )
}

fn chose_spare(block: Block, is_blank: Bool, released: Released, chip: Chip) -> Caption {
  caption("Recovery: the map is rebuilt", [
    if released.has(true) {
      describe_release(released, chip)
    } else {
      "The host can read again: compare its record with the card's answers on the right."
    },
    "Block {block} holds nothing current, so it's the spare.",
    if is_blank { "It's already blank." } else { "It has to be erased first." },
  ])
}

// Names the newest of the values that a marker hides. One that will outlast this cleaning goes
// first.
fn reason_to_keep(marker: Record, victim: Block, chip: Chip) -> Text {
  var hidden = List<(Address, Record)>()
  for at in 0..cell_count {
    if chip.record_at(at) is some(record)
        and record.page == marker.page
        and not record.is_marker() {
      hidden.push((at, record))
    }
  }

  (at, record) = hidden.max_by(((at, record)) => (block_of(at) != victim, record.version))
    else panic("a marker is moved only while it has an older value")
  "the old value {label(record)} is still readable at {place(at)}"
}

// More letters than this wouldn't fit beside the rest of a caption.
const max_letters = 6

fn describe_release(released: Released, chip: Chip) -> Text {
  var letters = List<Text>(), name = ""
  for at in 0..cell_count {
    if released[at] and chip.record_at(at) is some(marker) {
      letters.push("{letter(marker.page)}")
      name = "{label(marker)} at {place(at)}"
    }
  }

  if letters.size == 1 {
    return "The marker {name} goes stale and leaves the map, since no older value of {letters[0]} is left."
  }

  markers = if letters.size <= max_letters {
    "The markers for {letters.sorted().join(", ")}"
  } else {
    "{letters.size} markers"
  }

  "{markers} go stale and leave the map, since no older value of theirs is left."
}

fn marker_remark(at: Address, chip: Chip) -> List<Text> {
  if chip.record_at(at)?.is_marker() != true { return [] }
  ["It's a marker, whose label counts like any other."]
}

fn skip_remark(at: Address, finding: Finding, skipped: Int) -> List<Text> {
  if at % block_size == block_size - 1 { return [] }
  match finding {
    :blank => [
      "A block is written in order, so its data ends here, and the scan skips",
      "{places_after(at, skipped)}.",
    ]
    :unreadable if skipped > 0 => [
      "No later page in the block has a readable label, so its data ends here, and the scan skips",
      "{places_after(at, skipped)}.",
    ]
    :unreadable => [
      "But the card went on writing in this block after that cut, so the scan reads on.",
    ]
    else => []
  }
}

fn places_after(at: Address, count: Int) -> Text {
  match count {
    1 => place(at + 1)
    2 => "{place(at + 1)} and {place(at + 2)}"
    else => "{place(at + 1)} to {place(at + count)}"
  }
}

const why_moves_count = "That rule lets the card undo a cleaning that's cut off."

// Labels don't show which of two copies a cut left behind, so this says only how they compare.
fn describe_finding(finding: Finding) -> Text {
  match finding {
    :blank => "This page is erased, so it has no label."
    :unreadable => "This page was torn by a cut. Its label fails its checksum, so it's skipped."
    :first_copy(record) => "{label(record)} is the first {letter(record.page)} that the scan has seen, so the map points here for now."
    :replaces(other, record, best) => if record.version > best.version {
      "{label(record)} is newer than the copy at {place(other)}, so the map points here instead."
    } else {
      "{label(record)} is at {place(other)} too. This one was moved less, so it wins. {why_moves_count}"
    }
    :loses_to(other, record, best) => if record.version < best.version {
      "{label(record)} is older than the copy at {place(other)}, so it's stale."
    } else if record.moves > best.moves {
      "{label(record)} is at {place(other)} too. This one was moved more, so it's stale. {why_moves_count}"
    } else {
      "{label(record)} is at {place(other)} too, and has been moved just as often. Either would do, so the map keeps the first."
    }
  }
}

fn damage(phase: Phase) -> Text {
  match phase {
    :writing(at, record) if record.is_marker() => "The marker at {place(at)} is torn, so the old value stands. The host will send the delete again."
    :written(_, record) if record.is_marker() => "The marker {label(record)} reached the chip, but the host wasn't told, so it will send that delete again."
    :writing(at, record) => "Page {place(at)} is torn. {label(record)} was never acknowledged, so the host will send it again."
    :written(_, record) => "{label(record)} reached the chip, but the host wasn't told, so it will send that write again."
    :cleaning(job) =>
      "Block {job.victim} was being cleaned, and all of its originals are still there."
    :moving(job, record) =>
      "The copy of {label(record)} is torn, but its original is safe in block {job.victim}."
    :erasing => "A block is half erased and unreadable, but it held nothing current."
    :scanning(_) => "The scan only reads, so it can simply start again."
    :ready | :spare_is_dirty | :off => "Nothing was being written, so the chip is unharmed."
  }
}
