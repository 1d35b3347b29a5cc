// Says in plain words what the last step did, and why.
import ./card { Event, Finding, Phase }
import ./chip { Address, Record, block_of, block_size }
import ./policy { Policy }
import ./timeline { Happening }
import ./write_list { letter, value_text }

pub data Caption { title: Text, body: Text }

// As in 3.2, for page 2 of block 3.
pub fn place(at: Address) -> Text { "{block_of(at)}.{at % block_size}" }

fn label(record: Record) -> Text { "{letter(record.page)}#{record.version}" }

fn caption(title: Str, sentences: [Text]) -> Caption {
  Caption { title, body: sentences.join(" ") }
}

pub fn describe(happening: Happening, policy: Policy) -> Caption {
  match happening {
    :start => caption("A new card", [
      "A flash page can't be overwritten until its whole block is erased, so every write goes to a",
      "fresh page. Press Space to take a step, and x to cut the power whenever you like.",
    ])
    :stepped(event) => describe_step(event, policy)
    :power_cut(phase) => caption("Power cut", [
      "The map was in RAM, and it's gone.",
      damage(phase),
      "Press Space to power up and scan.",
    ])
    :power_restored => caption("Recovery", [
      "The card wakes with an empty map. It will read every page's label, and keep the highest",
      "version of each letter. Space reads one page, and Enter reads them all.",
    ])
  }
}

fn describe_step(event: Event, policy: Policy) -> Caption {
  match event {
    :began_write(at, record) => caption("Write, step 1 of 3", [
      "The host sends {letter(record.page)}={value_text(record.value)}. The card starts to write it to the",
      "fresh page {place(at)}, with the label {label(record)}. A cut now would tear that page.",
    ])
    :finished_write(at, record) => caption("Write, step 2 of 3", [
      "{label(record)} is safe on the chip at {place(at)}, but the map doesn't point to it yet,",
      "and the host hasn't been told.",
    ])
    :acknowledged(at, record, stale) => caption("Write, step 3 of 3", [
      "The map points {letter(record.page)} to {place(at)}, and the write is acknowledged.",
      if stale is some(before) {
        "The old copy at {place(before)} is now stale. It takes up room until its block is erased."
      } else {
        "It's the first copy of {letter(record.page)}, so nothing goes stale."
      },
    ])
    :already_empty(page) => caption("Delete, in one step", [
      "The host sends {letter(page)}=-. {letter(page)} already reads -, so there's no value to hide.",
      "The delete is acknowledged at once, and nothing is written or cleaned.",
    ])
    :chose_victim(block, survivors) => caption("Cleaning", [
      "Only the spare has fresh pages left. {policy.title} takes {policy.rule}.",
      "That's block {block}, with {survivors.with_noun("survivor", "survivors")} to move first.",
    ])
    :began_move(from, to, record) => caption("Cleaning: moving a survivor", [
      "{label(record)} at {place(from)} is still current, so the card starts to copy it to",
      "{place(to)} in the spare. That's an extra write, which the host never asked for.",
    ])
    :finished_move(from, to, record) => caption("Cleaning: moving a survivor", [
      "The copy of {label(record)} is complete. The map points to {place(to)}, so the original at",
      "{place(from)} is stale. The copy's label counts one more move, shown as ′.",
    ])
    :began_erase(block) => caption("Erasing", [
      "Block {block} holds nothing current, so it's safe to erase. All of its pages go at once,",
      "and the block wears a little.",
    ])
    :finished_erase(block, _) => caption("Erasing", [
      "Block {block} is blank. It's kept as the spare, so that the next cleaning has somewhere",
      "to move survivors.",
    ])
    :scanned(at, finding) => caption("Recovery: reading {place(at)}", [describe_finding(finding)])
    :chose_spare(block, is_blank, _) => caption("Recovery: the map is rebuilt", [
      "The host can read again: compare its record with the card's answers on the right.",
      "Block {block} holds nothing current, so it's the spare.",
      if is_blank { "It's already blank." } else { "It has to be erased first." },
    ])
  }
}

const why_moves_count = "That rule lets the card undo a cleaning that's cut off."

// Labels don't show which of two copies a cut left behind, so this says only how they compare.
fn describe_finding(finding: Finding) -> Text {
  match finding {
    :blank => "This page is erased, so it has no label."
    :unreadable => "This page was torn by a cut. Its label fails its checksum, so it's skipped."
    :first_copy(record) => "{label(record)} is the first {letter(record.page)} that the scan has seen, so the map points here for now."
    :replaces(other, record, best) => if record.version > best.version {
      "{label(record)} is newer than the copy at {place(other)}, so the map points here instead."
    } else {
      "{label(record)} is at {place(other)} too. This one was moved less, so it wins. {why_moves_count}"
    }
    :loses_to(other, record, best) => if record.version < best.version {
      "{label(record)} is older than the copy at {place(other)}, so it's stale."
    } else if record.moves > best.moves {
      "{label(record)} is at {place(other)} too. This one was moved more, so it's stale. {why_moves_count}"
    } else {
      "{label(record)} is at {place(other)} too, and has been moved just as often. Either would do, so the map keeps the first."
    }
  }
}

fn damage(phase: Phase) -> Text {
  match phase {
    :writing(at, record) => "Page {place(at)} is torn. {label(record)} was never acknowledged, so the host will send it again."
    :written(_, record) => "{label(record)} reached the chip, but the host wasn't told, so it will send that write again."
    :cleaning(job) =>
      "Block {job.victim} was being cleaned, and all of its originals are still there."
    :moving(job, record) =>
      "The copy of {label(record)} is torn, but its original is safe in block {job.victim}."
    :erasing => "A block is half erased and unreadable, but it held nothing current."
    :scanning(_) => "The scan only reads, so it can simply start again."
    :ready | :spare_is_dirty | :off => "Nothing was being written, so the chip is unharmed."
  }
}
