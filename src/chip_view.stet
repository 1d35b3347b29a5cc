// The picture of the chip: a row for each block. Every state has a mark as well as a color, so
// that it can be read without color.
import extra/term_ui as ui
import extra/tui { Run, Style }
import ./card { Card }
import ./chip { Address, Block, Record, address_of, block_count, block_of, block_size }
import ./request_list { letter }
import ./screen { muted }
import ./timeline { Happening, Snapshot }

const cell_width = 10

// Whether a copy is current is known only to the map, so after a cut, each is `unknown` again.
// Until the scan ends, a newer copy may be yet to come, so the map's is only the best so far.
pub table Look | mark: Str | style: Style {
  current      | "●"       | Style { color: :numbered(231), background: :numbered(28) }
  best_so_far  | "○"       | Style { color: :numbered(231), background: :numbered(91) }
  stale        | "×"       | Style { color: :numbered(246), background: :numbered(237) }
  unknown      | "?"       | Style { color: :numbered(231), background: :numbered(25) }
  erased       | "·"       | muted
  torn         | "▒"       | Style { color: :numbered(231), background: :numbered(124) }
  busy         | "░"       | Style { color: :numbered(16), background: :numbered(220) }
}

pub fn show(now: Snapshot) {
  ui.panel("Flash chip", () => {
    ui.label("   page 0     page 1     page 2     page 3    erases", style: muted)
    for block in 0..block_count { ui.styled_text(block_row(now, block), wraps: false) }
    ui.styled_text(legend(now.bench.card), wraps: false)
  })
}

fn block_row(now: Snapshot, block: Block) -> List<Run> {
  card = now.bench.card
  var runs: List<Run> = [Run { text: "{block}" }]
  for offset in 0..block_size {
    at = address_of(block, offset)
    look = look_of(card, at)
    is_pointed_at = is_subject(now.latest, at)
    runs.push(Run {
      text: if is_pointed_at { "▶" } else { " " },
      style: Style { color: :yellow, bold: true },
    })

    runs.push(Run {
      text: cell_text(card, at, look),
      style: Style { ..look.style, bold: is_pointed_at },
    })
  }

  runs.push(Run { text: last_digits(card.chip.erase_counts[block], 4).pad_start(5) })
  runs.push(Run { text: " {role(card, block)}", style: Style { color: :cyan } })
  runs
}

fn look_of(card: Card, at: Address) -> Look {
  match card.chip.cells[at] {
    :erased => :erased
    :torn => match card.chip.work {
      :writing(target, _) if target == at => :busy
      :erasing(block) if block == block_of(at) => :busy
      else => :torn
    }
    :written(_) => match card.phase {
      :off => :unknown
      :scanning(done) if at >= done => :unknown
      :written(new, _) if new == at => :unknown
      else => if card.current_at(at) is none { :stale } else { mapped_look(card) }
    }
  }
}

fn mapped_look(card: Card) -> Look {
  if card.phase is :scanning(_) { :best_so_far } else { :current }
}

fn cell_text(card: Card, at: Address, look: Look) -> Text {
  if card.chip.record_at(at) is some(record) { return look.mark + record_text(record) }
  match look {
    :busy => if card.chip.work is :erasing(_) { "░ erasing░" } else { "░ writing░" }
    :torn => "▒▒ torn ▒▒"
    else => look.mark.repeat(cell_width)
  }
}

fn record_text(record: Record) -> Text {
  value = if record.value is some(number) { "{number}".pad_start(2) } else { "del" }
  prime = if record.moves > 0 { "′" } else { "" }

  // Only a marker that has been moved leaves too little room for four digits.
  version = last_digits(record.version, if record.is_marker() and record.moves > 0 { 3 } else { 4 })
  "{letter(record.page)}#{version}{prime}".pad_end(cell_width - 1 - value.size) + value
}

// Fits a number into `width` columns. Its last digits are the ones that tell it from its neighbors.
fn last_digits(number: Int, width: Int) -> Text {
  digits = "{number}"
  if digits.size <= width { digits } else { "…{digits.last_bytes(width - 1)}" }
}

fn is_subject(latest: Happening, at: Address) -> Bool {
  :stepped(event) = latest else return false
  match event {
    :began_write(target, _) | :finished_write(target, _) => at == target
    :scanned(target, _, skipped) => target <= at <= target + skipped
    :acknowledged(target, _, stale) => at == target or stale == at
    :already_empty(_) => false
    :began_move(from, to, _) | :finished_move(from, to, _) => at == from or at == to
    :chose_victim(block, _) | :began_erase(block) => block_of(at) == block
    :finished_erase(block, released) | :chose_spare(block, _, released) =>
      block_of(at) == block or released[at]
  }
}

fn role(card: Card, block: Block) -> Str {
  if not card.has_map() { return "" }
  if card.phase is :cleaning(job) | :moving(job, _) and job.victim == block { return "clean" }
  if block == card.ram.spare { "spare" } else { "" }
}

fn legend(card: Card) -> List<Run> {
  var runs = List<Run>()
  for look in [mapped_look(card), Look.stale, Look.unknown, Look.erased] {
    runs.push(Run { text: " " })
    runs.push(Run { text: look.mark, style: look.style })
    runs.push(Run { text: " {look.name.replace("_", " ")} ", style: muted })
  }

  runs.push(Run { text: " ′ moved", style: muted })
  runs
}
