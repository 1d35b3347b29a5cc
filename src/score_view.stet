// The screen that sets the policies side by side.
import unicode
import extra/term_ui as ui
import extra/tui { Run, Style }
import ./policy { Policy }
import ./score { Comparison, Score }
import ./write_list { WriteList }

const muted = Style { dim: true }
const best = Style { color: :green, bold: true }
const screen_width = 80
const eighths = [" ", "▁", "▂", "▃", "▄", "▅", "▆", "▇", "█"]

// The table's heading, the widths of the columns that vary, and the rows that are left for a chart.
data Layout { heading: [Str], ratio: Size, worst: Size, gap: Size, chart_rows: Size }

const writes_only = Layout {
  heading: ["                  extra writes    in all    erases   max per block    wear gap"],
  ratio: 10,
  worst: 16,
  gap: 12,
  chart_rows: 7,
}

const with_deletes = Layout {
  heading: [
    "                         extra writes                        max per     wear",
    "                 with deletes    without   in all   erases     block      gap",
  ],
  ratio: 8,
  worst: 10,
  gap: 9,
  chart_rows: 6,
}

pub fn show(list: WriteList, results: Comparison, chosen: Policy) {
  scores = results.scores
  layout = if list.has_deletes() { with_deletes } else { writes_only }
  ui.column(width: :fixed(screen_width), () => {
    var size = list.value_count().with_noun("write", "writes")
    if list.has_deletes() { size += " and {list.deletes.with_noun("delete", "deletes")}" }
    terms = ": {size} under each policy, with no cuts"
    name = unicode.truncate_start(list.name, screen_width - 1 - terms.size)
    ui.label(" {name}{terms}", style: Style { bold: true })
    ui.panel("Lower is better, and * marks the best", () => {
      for line in layout.heading { ui.label(line, style: muted) }
      for entry in scores {
        ui.styled_text(table_row(entry, results, layout, chosen), wraps: false)
      }
    })

    // The charts share a scale, so that they can be compared by eye.
    scale = scores.map(other => other.worst_wear()).max() else panic("there are policies")
    ui.label(" Erases of each block, up to {scale.with_commas()}", style: muted)
    ui.row(() => {
      for entry in scores { wear_chart(entry, scale, layout.chart_rows, chosen) }
    })

    for each_policy in Policy.all {
      ui.styled_text(
        [
          Run { text: " {each_policy.title.pad_end(13)}" },
          Run { text: "cleans {each_policy.rule}", style: muted },
        ],
        wraps: false,
      )
    }
  })
}

fn table_row(row: Score, results: Comparison, layout: Layout, chosen: Policy) -> List<Run> {
  scores = results.scores
  is_chosen = row.policy == chosen
  name = "{if is_chosen { "▶" } else { " " }}{Int(row.policy) + 1} {row.policy.title}"
  ratio = if row.amplification() is some(times) { "{times}×" } else { "-" }
  var runs: List<Run> = [
    Run { text: name.pad_end(16), style: Style { bold: is_chosen } },
    ranked(row, scores, 14, other => other.extra_writes),
  ]
  if results.without_deletes is some(others) {
    runs.push(ranked(others[Int(row.policy)], others, 11, other => other.extra_writes))
  }

  runs + [
    Run { text: ratio.pad_start(layout.ratio) },
    ranked(row, scores, 10, other => other.erases()),
    ranked(row, scores, layout.worst, other => other.worst_wear()),
    ranked(row, scores, layout.gap, other => other.wear_gap()),
  ]
}

fn ranked(row: Score, scores: [Score], width: Size, measure: fn(Score) -> Int) -> Run {
  number = measure(row)
  is_best = scores.all(other => number <= measure(other))
  Run {
    text: "{number.with_commas()}{if is_best { "*" } else { " " }}".pad_start(width),
    style: if is_best { best } else { Style {} },
  }
}

fn wear_chart(row: Score, scale: Int, chart_rows: Size, chosen: Policy) {
  style = Style { color: if row.policy == chosen { :cyan } else { :usual } }
  ui.panel(row.policy.title, width: :fixed(20), border_style: style, () => {
    for level in reverse 0..chart_rows {
      bars = row.erase_counts.map(erases => bar_part(erases, scale, chart_rows, level)).join(" ")
      ui.label(bars, style: Style { color: :yellow }, align: :center)
    }

    ui.label("0 1 2 3 4 5 6 7", style: muted, align: :center)
  })
}

// One row of a bar, counted from the bottom. Heights round up, so that one erase still shows.
fn bar_part(erases: Int, scale: Int, chart_rows: Size, level: Int) -> Str {
  if erases == 0 { return " " }
  height = (erases * chart_rows * 8).ceil_div(scale)
  eighths[(height - level * 8).clamp(0, 8)]
}
