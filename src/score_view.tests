import ./write_list

// Made-up scores stand in for a list of millions, which would take too long to run here.
fn table_of(scores: List<Score>, without_deletes: List<Score>?) -> List<Text> {
  text = if without_deletes is none { "A=1" } else { "A=1 A=-" }
  list = WriteList("list", write_list.parse(text) catch _ { panic("the list is valid") })
  var session = ui.Session.new((80, 24))
  frame = session.render((edit provider) => with ui.View = edit provider {
    show(list, Comparison { scores, without_deletes }, :greedy)
  })

  frame.text().lines().map(line => line.replace("│", " "))
}

// The first block has the most erases and the last has the fewest. The others share the rest.
fn score(
  policy: Policy,
  writes: Int,
  extra_writes: Int,
  erases: Int = 0,
  worst: Int = 0,
  gap: Int = 0,
) -> Score {
  var erase_counts: [Size; 8] = [worst - gap; 8], left = erases - 8 * (worst - gap)
  for block in 0..7 {
    share = min(left, gap)
    erase_counts[block] += share
    left -= share
  }

  Score { policy, host_writes: writes, extra_writes, erase_counts }
}

fn figures_of(policy: Policy, lines: [Text]) -> Text {
  row = lines.first_where(line => line.contains(policy.title)) else panic("it has a row")
  row.split_text(policy.title).list()[1].words().list().join(" ")
}

test "the figures of a million pairs don't run together" {
  lines = table_of(
    [
      score(:greedy, 1_000_020, 1_000_000, 499_998, 166_666, 166_666),
      score(:round_robin, 1_000_020, 5_222_218, 1_555_553, 194_445, 1),
    ],
    [score(:greedy, 1_000_020, 0), score(:round_robin, 1_000_020, 2_111_109)],
  )
  expect figures_of(:round_robin, lines) == "5222218 2111109 6.22× 1555553 194445 1*"
}

test "the gaps of 6,500,000 pairs are shown, and the best has its star" {
  lines = table_of(
    [
      score(:greedy, 6_500_020, 6_500_000, 3_249_998, 1_083_333, 1_083_333),
      score(:round_robin, 6_500_020, 33_944_436, 10_111_107, 1_263_889, 1),
    ],
    [score(:greedy, 6_500_020, 0), score(:round_robin, 6_500_020, 13_722_218)],
  )
  expect figures_of(:round_robin, lines) == "33944436 13722218 6.22× 10111107 1263889 1*"
  expect figures_of(:greedy, lines) == "6500000* 0* 2.00× 3249998* 1083333* 1083333"
}
