import ./test_lists { list_of }
import ./test_window { screen_after, screen_on, words_on }

// Made-up scores stand in for a list of millions, which would take too long to run here.
fn table_of(scores: List<Score>, without_deletes: List<Score>?) -> List<Text> {
  list = list_of(if without_deletes is none { "A=1" } else { "A=1 A=-" })
  var session = ui.Session.new((80, 24))
  frame = session.render((edit provider) => with ui.View = edit provider {
    show(list, Comparison { scores, without_deletes }, :greedy)
  })

  frame.text().lines().map(line => line.replace("│", " "))
}

// The first block has the most erases and the last has the fewest. The others share the rest.
fn score(
  policy: Policy,
  writes_done: Int,
  extra_writes: Int,
  erases: Int = 0,
  worst: Int = 0,
  gap: Int = 0,
) -> Score {
  var erase_counts: [Size; 8] = [worst - gap; 8], left = erases - 8 * (worst - gap)
  for block in 0..7 {
    share = min(left, gap)
    erase_counts[block] += share
    left -= share
  }

  Score { policy, writes_done, extra_writes, erase_counts }
}

fn figures_of(policy: Policy, lines: [Text]) -> Text {
  row = lines.first_where(line => line.contains(policy.title)) else panic("it has a row")
  row.split_text(policy.title).list()[1].words().list().join(" ")
}

// The words of a line that reach under a title.
fn words_under(heading: Str, title: Str, line: Str) -> Text {
  chars = line.char_list()
  var start = heading.find_bytes(title) else panic("no such title")
  var end = start + title.size - 1
  while chars[start] != ' ' { start -= 1 }
  while chars[end] != ' ' { end += 1 }
  chars[start..end].map(char => "{char}").join("").trim()
}

// How many digits a row's figures have. Within README.md's limit, no count reaches a billion, and
// a list with no cuts has a ratio below 100.
data Lengths { extra: Digits, without: Digits, blocks: [BlockDigits; 3], has_long_ratio: Bool }

type Digits = Int where 1 <= it <= 9
type BlockDigits = Int where 0 <= it <= 8

fn nines(digits: Size) -> Size { 10.pow(digits) - 1 }

fn Lengths.score(self, policy: Policy) -> Score {
  var erase_counts = [nines(@blocks[0]); 8]
  erase_counts[1] = nines(@blocks[1])
  erase_counts[2] = nines(@blocks[2])
  extra_writes = nines(@extra)
  writes_done = if @has_long_ratio { extra_writes / 9 } else { extra_writes }
  Score { policy, writes_done, extra_writes, erase_counts }
}

fn starred(column: [Int], row: Size) -> Text {
  "{column[row]}{if column.min() == column[row] { "*" } else { "" }}"
}

test "the comparison has each policy's totals for the whole list, whatever was cut" {
  screen = screen_after("n xc")
  expect words_on(screen).contains("extra writes in all erases max per block wear gap")
  expect words_on(screen).contains("▶1 Greedy 11 1.28× 6 2 2")
  expect words_on(screen).contains("2 Round robin 19 1.48× 8 1* 0*")
  expect words_on(screen).contains("3 Cost-benefit 7* 1.18× 5* 2 2")
  expect not screen.contains("…")
  expect screen.contains("█ █ █ █ █ █ █ █") and screen.contains("Esc back")
  expect screen_after("n cc") == screen_after("n ")
}

test "the wear charts share a scale, and have a bar for each block in order" {
  screen = screen_after("lc")
  expect screen.contains("Erases of each block, up to 71")
  expect screen.contains(
    "│ █         ▁ █ ▄  ││ ▇ ▆ ▆ ▆ ▆ ▆ ▆ ▆  ││ ▂                ││                  │"
  )
  expect screen.contains(
    "│ █ █ ▃ █ █ █ █ █  ││ █ █ █ █ █ █ █ █  ││ █ █ █ ▄ █ █ █ █  ││ █ █ █ █ █ █ █ █  │"
  )
}

test "the comparison shows what the same list costs with its deletes left out" {
  pages = "ABCDEFGHIJKLMNOPQRST".char_list()
  list = pages.map(page => "{page}=1 ").join("")
    + pages[10..].map(page => "{page}=- ").join("")
    + "A=2 C=2 E=2 G=2 I=2 ".repeat(50)
  screen = screen_on(list, "c")
  expect screen.contains("list: 270 writes and 10 deletes under each policy, with no cuts")
  expect words_on(screen).contains("with deletes without in all")
  for row in [
    "Greedy 10* 76 1.04×",
    "Round robin 74 285 1.27×",
    "Cost-benefit 10* 54* 1.04×",
    "Even wear 22 133 1.08×",
  ] {
    expect words_on(screen).contains(row)
  }

  expect not screen.contains("…")
    and screen.contains("lags in wear")
    and screen.contains("Esc back")
  expect not screen_after("c").contains("deletes")
}

test "a list of nothing but deletes can be run and compared" {
  expect screen_on("A=- B=-", "e").contains("0 of 0 writes, 2 of 2 deletes")
  expect words_on(screen_on("A=- B=-", "c")).contains("1 Greedy 0* 0* - 0* 0* 0*")
}

test "each layout's columns fill the screen, inside the table's border" {
  layout = Layout { has_deletes: each(false, true), is_long: each(false, true) }
  expect name_width + layout.columns().sum(column => layout.width(column)) == screen.width - 2
}

test "the figures of a million pairs don't run together" {
  lines = table_of(
    [
      score(:greedy, 1_000_020, 1_000_000, 499_998, 166_666, 166_666),
      score(:round_robin, 1_000_020, 5_222_218, 1_555_553, 194_445, 1),
    ],
    [score(:greedy, 1_000_020, 0), score(:round_robin, 1_000_020, 2_111_109)],
  )
  expect figures_of(:round_robin, lines) == "5222218 2111109 6.22× 1555553 194445 1*"
}

test "the gaps of 6,500,000 pairs are shown, and the best has its star" {
  lines = table_of(
    [
      score(:greedy, 6_500_020, 6_500_000, 3_249_998, 1_083_333, 1_083_333),
      score(:round_robin, 6_500_020, 33_944_436, 10_111_107, 1_263_889, 1),
    ],
    [score(:greedy, 6_500_020, 0), score(:round_robin, 6_500_020, 13_722_218)],
  )
  expect figures_of(:round_robin, lines) == "33944436 13722218 6.22× 10111107 1263889 1*"
  expect figures_of(:greedy, lines) == "6500000* 0* 2.00× 3249998* 1083333* 1083333"
}

test "figures of any length are whole, apart, and each under its heading" (
  rows: [Lengths; 4],
  has_deletes: Bool,
) {
  scores = Policy.all.map(policy => rows[Int(policy)].score(policy))
  others = Policy.all.map(policy => score(policy, 1, nines(rows[Int(policy)].without)))
  lines = table_of(scores, if has_deletes { others } else { none })
  heading_row = if has_deletes { 3 } else { 2 }
  for row, entry in scores {
    ratio = entry.amplification() else panic("it has writes")
    var expected: List<(Text, Text)> = [
      (
        if has_deletes { "deletes" } else { "writes" },
        starred(scores.map(other => other.extra_writes), row),
      ),
      ("without", starred(others.map(other => other.extra_writes), row)),
      ("in all", "{ratio}×"),
      ("erases", starred(scores.map(other => other.erases()), row)),
      ("block", starred(scores.map(other => other.worst_wear()), row)),
      ("gap", starred(scores.map(other => other.wear_gap()), row)),
    ]
    if not has_deletes { expected.remove(1) }
    for (title, figure) in expected {
      expect words_under(lines[heading_row], title, lines[heading_row + 1 + row]).replace(",", "")
        == figure
    }
  }
}

test "a row that's too long for any layout keeps its figures apart, and ends in an ellipsis" {
  scores: List<Score> = [score(:greedy, nines(12), nines(12), nines(12), nines(12), nines(12))]
  figures = figures_of(:greedy, table_of(scores, scores))
  expect figures.starts_with("{nines(12)}* {nines(12)}* 2.00× {nines(12)}* ")
    and figures.ends_with("…")
}
