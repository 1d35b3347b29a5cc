// The main screen: the chip, the page map beside the host's record, the story and the counters.
import unicode
import extra/term_ui as ui
import extra/tui { Run, Style }
import ./app { App }
import ./bench { Bench, Counters }
import ./chip { Page, cell_count, page_count }
import ./chip_view
import ./narration { place }
import ./request_list { RequestList, letter, spelling, value_text }
import ./score { Ratio, Score }
import ./screen { muted }
import ./timeline { Snapshot }

const requests_shown = 9

// The page map is on the right, and all else is to its left.
const map_width = 22
const left_width = screen.width - map_width

// A line of counters has its name, and then its figures.
const counter_name_width = 7
const counter_width = left_width - counter_name_width

pub fn show(app: App) {
  ui.row(() => {
    ui.column(width: :fixed(left_width), () => {
      heading(app)
      chip_view.show(app.timeline.now)
      story(app)
      counters(app.timeline.now.bench, app.list())
    })

    page_map(app.timeline.now)
  })
}

fn heading(app: App) {
  (power, color) = match app.timeline.now.bench.card.phase {
    :off => (" POWER OFF ", tui.Color.red)
    :scanning(_) => (" RECOVERING ", tui.Color.yellow)
    else => (" POWER ON ", tui.Color.green)
  }

  ui.row(gap: 1, padding: (1, 0), () => {
    ui.with_size(height: :fixed(1), (columns, _) => {
      ui.label(unicode.truncate_start(app.list().name, columns), style: Style { bold: true })
    })

    ui.label("policy: {app.policy().title}")
    ui.label(power, style: Style { color, reverse: true, bold: true })
  })
}

fn story(app: App) {
  caption = narration.describe(app.timeline.now.latest, app.timeline.now.bench)
  border = Style { color: if app.is_off() { :red } else { :cyan } }
  ui.panel(
    caption.title,
    height: :fixed(6),
    padding: (1, 0),
    border_style: border,
    () => ui.text(caption.body),
  )
}

fn counters(bench: Bench, list: RequestList) {
  totals = Score.of(bench)
  writes = Progress { done: bench.writes_done(), total: list.write_count() }
  deletes = Progress { done: bench.deletes_done, total: list.delete_count }
  counter("Next", upcoming(bench))
  counter("Done", [Run { text: progress(writes, deletes, bench.counters.cuts) }])
  counter("Extra", [
    Run { text: extras(bench.counters, totals.amplification(), list.has_deletes()) },
  ])
  counter("Wear", [Run { text: wear(totals.erases(), totals.worst_wear(), totals.wear_gap()) }])
}

data Progress { done: Size, total: Size }

fn Progress.out_of_total(self) -> Text { "{@done.with_commas()} of {@total.with_commas()}" }

fn progress(writes: Progress, deletes: Progress, cuts: Size) -> Text {
  power_cuts = cuts.with_noun("power cut", "power cuts")
  if deletes.total == 0 { return "{writes.out_of_total()} writes, {power_cuts}" }

  with_totals = "{writes.out_of_total()} writes, {deletes.out_of_total()} deletes"
  done = "{writes.done.with_noun("write", "writes")}, {deletes.done.with_noun("delete", "deletes")}"
  just_cuts = cuts.with_noun("cut", "cuts")
  first_that_fits([
    "{with_totals}, {power_cuts}",
    "{with_totals}, {just_cuts}",
    "{done}, {power_cuts}",
    "{done}, {just_cuts}",
  ])
}

fn extras(counts: Counters, amplification: Ratio?, has_deletes: Bool) -> Text {
  moved = "{counts.moves.with_commas()} moved"
  cut_off = "{counts.cut_off_writes} cut off"
  (in_all, ratio, plain_ratio) = if amplification is some(times) {
    (", so {times}× in all", ", {times}×", " {times}×")
  } else {
    ("", "", "")
  }

  if not has_deletes { return "{moved} + {cut_off}{in_all}" }

  markers = counts.markers.with_noun("marker", "markers")
  plain_markers = if counts.markers == 1 { markers } else { "{counts.markers} markers" }
  first_that_fits([
    "{moved} + {markers} + {cut_off}{in_all}",
    "{moved} + {markers} + {cut_off}{ratio}",
    "{counts.moves} moved, {plain_markers}, {cut_off}{ratio}",
    // The longest figures within README.md's limit leave no room even for commas between them.
    "{counts.moves} moved {plain_markers} {cut_off}{plain_ratio}",
  ])
}

fn wear(erases: Int, worst: Int, gap: Int) -> Text {
  total = erases.with_noun("erase", "erases")
  first_that_fits([
    "{total}, max {worst.with_commas()} per block, gap {gap.with_commas()}",
    "{total}, max {worst.with_commas()}, gap {gap.with_commas()}",
    "{erases} erases, max {worst}, gap {gap}",
  ])
}

// The screen has no row to spare, so a long list's counters have shorter wordings.
fn first_that_fits(wordings: [Text]) -> Text {
  wordings.first_where(text => unicode.display_width(text) <= counter_width)
    else wordings[wordings.size - 1]
}

fn counter(name: Str, runs: [Run]) {
  label = Run { text: " {name}".pad_end(counter_name_width), style: muted }
  ui.styled_text([label] + runs, wraps: false)
}

fn upcoming(bench: Bench) -> List<Run> {
  var runs = List<Run>()
  for index, request in bench.requests.value[bench.requests_done..].first_items(requests_shown) {
    runs.push(Run { text: spelling(request), style: Style { reverse: index == 0 } })

    runs.push(Run { text: " " })
  }

  if runs.is_empty() { runs.push(Run { text: "nothing: the list is finished" }) }
  runs
}

fn page_map(now: Snapshot) {
  is_off = now.bench.card.phase is :off
  title = if is_off { "Page map: lost" } else { "Page map (RAM)" }
  border = Style { color: if is_off { :red } else { :usual } }
  rows = page_count + 3  // The heading and the border take the other three.
  ui.panel(title, width: :fixed(map_width), height: :fixed(rows), border_style: border, () => {
    ui.label("    at  reads acked", style: muted)
    for page in 0..page_count { ui.styled_text(map_row(now, page), wraps: false) }
  })
}

// Where the map points, what a read returns, and what the host was promised.
fn map_row(now: Snapshot, page: Page) -> List<Run> {
  card = now.bench.card
  entry = if card.ram.map[page] is some(at) { "→ {place(at)}" } else { "  -  " }
  reads = if card.has_map() { value_text(card.read(page)) } else { "?" }
  promised = value_text(now.bench.acknowledged[page])
  style = if was_just_changed(now, page) {
    Style { color: :yellow, bold: true }
  } else {
    Style { dim: card.ram.map[page] is none }
  }

  [
    Run { text: "{letter(page)} {entry}{reads.pad_start(6)}", style },
    Run { text: "{promised.pad_start(5)} " },
    verdict(now.bench, page),
  ]
}

fn verdict(bench: Bench, page: Page) -> Run {
  if not bench.card.has_map() { return Run { text: "" } }
  match bench.check(page) {
    :as_acknowledged => Run {
      text: if bench.has_promise[page] { "✓" } else { "" },
      style: Style { color: :green },
    }
    :ahead => Run { text: "+", style: Style { color: :yellow, bold: true } }
    :wrong => Run { text: "✗", style: Style { color: :red, bold: true } }
  }
}

// Whether the last step changed a page's entry.
fn was_just_changed(now: Snapshot, page: Page) -> Bool {
  :stepped(event) = now.latest else return false
  match event {
    :acknowledged(_, record, _) | :finished_move(_, _, record) => record.page == page
    :scanned(_, :first_copy(record) | :replaces(_, record, _), _) => record.page == page
    :finished_erase(_, released) | :chose_spare(_, _, released) => any at in 0..cell_count {
      released[at] and now.bench.card.chip.record_at(at)?.page == page
    }
    else => false
  }
}
