// The screen that sets the policies side by side.
import unicode
import extra/term_ui as ui
import extra/tui { Run, Style }
import ./policy { Policy }
import ./score { Comparison, Score }
import ./screen { muted }
import ./request_list { RequestList }

const best = Style { color: :green, bold: true }
const eighths = [" ", "▁", "▂", "▃", "▄", "▅", "▆", "▇", "█"]
const name_width = 15
const chart_width = screen.width / Policy.all.size

// The table's heading, and the width of each figure with its star and the space before it.
data Layout { heading: [Str], widths: [Size], has_commas: Bool = true }

// Each kind of list has its usual layout, and then one with room for counts of nine digits.
const writes_only: [Layout; 2] = [
  Layout {
    heading: ["                  extra writes    in all    erases   max per block    wear gap"],
    widths: [15, 10, 10, 16, 12],
  },
  Layout {
    heading: ["                 extra writes  in all       erases  max per block     wear gap"],
    widths: [14, 8, 13, 15, 13],
  },
]

const with_deletes: [Layout; 2] = [
  Layout {
    heading: [
      "                         extra writes                        max per     wear",
      "                 with deletes    without   in all   erases     block      gap",
    ],
    widths: [15, 11, 8, 10, 10, 9],
  },
  Layout {
    heading: [
      "                     extra writes                          max per       wear",
      "             with deletes    without   in all    erases      block        gap",
    ],
    widths: [11, 11, 8, 11, 11, 11],
    has_commas: false,
  },
]

pub fn show(list: RequestList, results: Comparison, chosen: Policy) {
  scores = results.scores
  [usual, for_long_list] = if list.has_deletes() { with_deletes } else { writes_only }
  layout = if usual.fits(results) { usual } else { for_long_list }

  // The heading and the charts share eight rows.
  chart_rows = 8 - layout.heading.size
  ui.column(width: :fixed(screen.width), () => {
    var size = list.write_count().with_noun("write", "writes")
    if list.has_deletes() {
      size += " and {list.delete_count.with_noun("delete", "deletes")}"
    }

    terms = ": {size} under each policy, with no cuts"
    name = unicode.truncate_start(list.name, screen.width - 1 - terms.size)
    ui.label(" {name}{terms}", style: Style { bold: true })
    ui.panel("Lower is better, and * marks the best", () => {
      for line in layout.heading { ui.label(line, style: muted) }
      for entry in scores {
        ui.styled_text(table_row(entry, results, layout, chosen), wraps: false)
      }
    })

    // The charts share a scale, so that they can be compared by eye.
    scale = scores.map(other => other.worst_wear()).max() else panic("there are policies")
    ui.label(" Erases of each block, up to {scale.with_commas()}", style: muted)
    ui.row(() => {
      for entry in scores { wear_chart(entry, scale, chart_rows, chosen) }
    })

    for each_policy in Policy.all {
      ui.styled_text(
        [
          Run { text: " {each_policy.title.pad_end(13)}" },
          Run { text: "cleans {each_policy.rule}", style: muted },
        ],
        wraps: false,
      )
    }
  })
}

fn Layout.fits(self, results: Comparison) -> Bool {
  for row in results.scores {
    for index, figure in figures(row, results) {
      if unicode.display_width(figure.text) >= @widths[index] { return false }
    }
  }

  true
}

fn table_row(row: Score, results: Comparison, layout: Layout, chosen: Policy) -> List<Run> {
  is_chosen = row.policy == chosen
  name = "{if is_chosen { "▶" } else { " " }}{Int(row.policy) + 1} {row.policy.title}"
  var runs: List<Run> = [Run { text: name.pad_end(name_width), style: Style { bold: is_chosen } }]
  for index, figure in figures(row, results) {
    text = if layout.has_commas { figure.text } else { figure.text.replace(",", "") }
    runs.push(Run { text: " {text}".pad_start(layout.widths[index]), style: figure.style })
  }

  runs
}

fn figures(row: Score, results: Comparison) -> List<Run> {
  scores = results.scores
  var runs: List<Run> = [ranked(row, scores, other => other.extra_writes)]
  if results.without_deletes is some(others) {
    runs.push(ranked(others[Int(row.policy)], others, other => other.extra_writes))
  }

  runs + [
    Run { text: if row.amplification() is some(times) { "{times}×" } else { "-" } },
    ranked(row, scores, other => other.erases()),
    ranked(row, scores, other => other.worst_wear()),
    ranked(row, scores, other => other.wear_gap()),
  ]
}

fn ranked(row: Score, scores: [Score], measure: fn(Score) -> Int) -> Run {
  number = measure(row)
  is_best = scores.all(other => number <= measure(other))
  Run {
    text: "{number.with_commas()}{if is_best { "*" } else { " " }}",
    style: if is_best { best } else { Style {} },
  }
}

fn wear_chart(row: Score, scale: Int, chart_rows: Size, chosen: Policy) {
  style = Style { color: if row.policy == chosen { :cyan } else { :usual } }
  ui.panel(row.policy.title, width: :fixed(chart_width), border_style: style, () => {
    for level in reverse 0..chart_rows {
      bars = row.erase_counts.map(erases => bar_part(erases, scale, chart_rows, level)).join(" ")
      ui.label(bars, style: Style { color: :yellow }, align: :center)
    }

    ui.label("0 1 2 3 4 5 6 7", style: muted, align: :center)
  })
}

// One row of a bar, counted from the bottom. Heights round up, so that one erase still shows.
fn bar_part(erases: Int, scale: Int, chart_rows: Size, level: Int) -> Str {
  if erases == 0 { return " " }
  height = (erases * chart_rows * 8).ceil_div(scale)
  eighths[(height - level * 8).clamp(0, 8)]
}
