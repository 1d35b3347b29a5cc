// The screen that sets the policies side by side.
import unicode
import extra/term_ui as ui
import extra/tui { Run, Style }
import ./policy { Policy }
import ./request_list { RequestList }
import ./score { Comparison, Score }
import ./screen { muted }

const best = Style { color: :green, bold: true }
const eighths = [" ", "▁", "▂", "▃", "▄", "▅", "▆", "▇", "█"]
const name_width = 15
const chart_width = screen.width / Policy.all.size

type Figure = extra_writes | without_deletes | in_all | erases | worst_wear | wear_gap

// A column's width includes its figure's star and the space before it. Its title has a part for
// each line of the heading: some words, and how far short of the column's right edge they end.
data Column { figure: Figure, usual_width: Size, long_width: Size, title: List<(Text, Size)> }

fn Column.new(figure: Figure, usual: Size, long: Size, take title: List<(Text, Size)>) -> Column {
  Column { figure, usual_width: usual, long_width: long, title }
}

const writes_only: List<Column> = [
  Column(:extra_writes, usual: 15, long: 14, title: [("extra writes", 0)]),
  Column(:in_all, usual: 10, long: 8, title: [("in all", 0)]),
  Column(:erases, usual: 10, long: 13, title: [("erases", 0)]),
  Column(:worst_wear, usual: 16, long: 15, title: [("max per block", 0)]),
  Column(:wear_gap, usual: 12, long: 13, title: [("wear gap", 0)]),
]

// "extra writes" is set in far enough to stand over both of the first two columns.
const with_deletes: List<Column> = [
  Column(:extra_writes, usual: 15, long: 11, title: [("", 0), ("with deletes", 1)]),
  Column(:without_deletes, usual: 11, long: 11, title: [("extra writes", 4), ("without", 1)]),
  Column(:in_all, usual: 8, long: 8, title: [("", 0), ("in all", 0)]),
  Column(:erases, usual: 10, long: 11, title: [("", 0), ("erases", 1)]),
  Column(:worst_wear, usual: 10, long: 11, title: [("max per", 1), ("block", 1)]),
  Column(:wear_gap, usual: 9, long: 11, title: [("wear", 1), ("gap", 1)]),
]

// A long layout has room for counts of nine digits.
data Layout { has_deletes: Bool, is_long: Bool }

fn Layout.columns(self) -> [Column] {
  if @has_deletes { with_deletes } else { writes_only }
}

fn Layout.width(self, column: Column) -> Size {
  if @is_long { column.long_width } else { column.usual_width }
}

// Deletes add a column, and nine digits then leave no room for commas.
fn Layout.has_commas(self) -> Bool { not (@has_deletes and @is_long) }

pub fn show(list: RequestList, results: Comparison, chosen: Policy) {
  scores = results.scores
  usual = Layout { has_deletes: list.has_deletes(), is_long: false }
  layout = Layout { ..usual, is_long: not usual.fits(results) }
  heading = layout.heading()

  // The heading and the charts share eight rows.
  chart_rows = 8 - heading.size
  ui.column(width: :fixed(screen.width), () => {
    var size = list.write_count().with_noun("write", "writes")
    if list.has_deletes() {
      size += " and {list.delete_count.with_noun("delete", "deletes")}"
    }

    terms = ": {size} under each policy, with no cuts"
    name = unicode.truncate_start(list.name, screen.width - 1 - terms.size)
    ui.label(" {name}{terms}", style: Style { bold: true })
    ui.panel("Lower is better, and * marks the best", () => {
      for line in heading { ui.label(line, style: muted) }
      for entry in scores {
        ui.styled_text(table_row(entry, results, layout, chosen), wraps: false)
      }
    })

    // The charts share a scale, so that they can be compared by eye.
    scale = scores.map(other => other.worst_wear()).max() else panic("there are policies")
    ui.label(" Erases of each block, up to {scale.with_commas()}", style: muted)
    ui.row(() => {
      for entry in scores { wear_chart(entry, scale, chart_rows, chosen) }
    })

    for each_policy in Policy.all {
      ui.styled_text(
        [
          Run { text: " {each_policy.title.pad_end(13)}" },
          Run { text: "cleans {each_policy.rule}", style: muted },
        ],
        wraps: false,
      )
    }
  })
}

fn Layout.fits(self, results: Comparison) -> Bool {
  for row in results.scores {
    for column in @columns() {
      text = figure_run(column.figure, row, results, @has_commas()).text
      if unicode.display_width(text) >= @width(column) { return false }
    }
  }

  true
}

// A title that's wider than its column reaches into the room on its left.
fn Layout.heading(self) -> List<Text> {
  var lines = List<Text>(), right_edge = name_width
  for column in @columns() {
    right_edge += @width(column)
    lines.grow_to(column.title.size, "")
    for index, (words, inset) in column.title {
      if words.is_empty() { continue }
      lines[index] = lines[index].pad_end(right_edge - inset - words.size) + words
    }
  }

  lines
}

fn table_row(row: Score, results: Comparison, layout: Layout, chosen: Policy) -> List<Run> {
  is_chosen = row.policy == chosen
  name = "{if is_chosen { "▶" } else { " " }}{Int(row.policy) + 1} {row.policy.title}"
  var runs: List<Run> = [Run { text: name.pad_end(name_width), style: Style { bold: is_chosen } }]
  for column in layout.columns() {
    run = figure_run(column.figure, row, results, layout.has_commas())
    runs.push(Run { text: " {run.text}".pad_start(layout.width(column)), style: run.style })
  }

  runs
}

fn figure_run(figure: Figure, row: Score, results: Comparison, has_commas: Bool) -> Run {
  scores = results.scores
  match figure {
    :extra_writes => ranked(row, scores, has_commas, other => other.extra_writes)
    :without_deletes => {
      others = results.without_deletes else panic("only a list with deletes has this column")
      ranked(others[Int(row.policy)], others, has_commas, other => other.extra_writes)
    }
    :in_all => Run { text: if row.amplification() is some(times) { "{times}×" } else { "-" } }
    :erases => ranked(row, scores, has_commas, other => other.erases())
    :worst_wear => ranked(row, scores, has_commas, other => other.worst_wear())
    :wear_gap => ranked(row, scores, has_commas, other => other.wear_gap())
  }
}

fn ranked(row: Score, scores: [Score], has_commas: Bool, measure: fn(Score) -> Int) -> Run {
  number = measure(row)
  digits = if has_commas { number.with_commas() } else { "{number}" }
  is_best = scores.all(other => number <= measure(other))
  if is_best { Run { text: "{digits}*", style: best } } else { Run { text: "{digits} " } }
}

fn wear_chart(row: Score, scale: Int, chart_rows: Size, chosen: Policy) {
  style = Style { color: if row.policy == chosen { :cyan } else { :usual } }
  ui.panel(row.policy.title, width: :fixed(chart_width), border_style: style, () => {
    for level in reverse 0..chart_rows {
      bars = row.erase_counts.map(erases => bar_part(erases, scale, chart_rows, level)).join(" ")
      ui.label(bars, style: Style { color: :yellow }, align: :center)
    }

    ui.label("0 1 2 3 4 5 6 7", style: muted, align: :center)
  })
}

// One row of a bar, counted from the bottom. Heights round up, so that one erase still shows.
fn bar_part(erases: Int, scale: Int, chart_rows: Size, level: Int) -> Str {
  if erases == 0 { return " " }
  height = (erases * chart_rows * 8).ceil_div(scale)
  eighths[(height - level * 8).clamp(0, 8)]
}
