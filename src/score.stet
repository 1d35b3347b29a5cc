// The numbers by which policies are compared: extra writes, and how evenly the blocks wear.
import ./bench { Bench }
import ./card { Request }
import ./chip { block_count }
import ./policy { Policy }
import ./request_list { RequestList }

pub data Score {
  policy: Policy,
  writes_done: Int,
  extra_writes: Int,
  erase_counts: [Size; block_count],
}

pub fn Score.of(bench: Bench) -> Score {
  claim result.policy == bench.card.policy
    and result.writes_done == bench.requests_done - bench.deletes_done

  // Every write that the chip began is counted once, apart from a host's value that's under way.
  claim result.writes_done + result.extra_writes + Int(bench.card.is_writing_value())
    == bench.card.chip.history.count(incident => incident is :began(:writing(_, _)))
  claim every block in 0..block_count {
    result.erase_counts[block]
      == bench.card.chip.history.count(incident => incident == :began(:erasing(block)))
  }

  Score {
    policy: bench.card.policy,
    writes_done: bench.writes_done(),
    extra_writes: bench.counters.extra_writes(),
    erase_counts: bench.card.chip.erase_counts,
  }
}

// Each policy's score on a list, and if that has deletes, on the same list with those left out.
pub data Comparison { scores: List<Score>, without_deletes: List<Score>? }

pub fn Comparison.of(list: RequestList) -> Comparison {
  claim terminates
  claim result.scores == compare(list.requests)
  claim (result.without_deletes is none)
    == list.requests.value.all(request => request.value is not none)
  claim if result.without_deletes is some(scores) {
    scores == compare(writes_of(list.requests.value))
  }

  Comparison {
    scores: compare(list.requests),
    without_deletes: if list.has_deletes() {
      compare(writes_of(list.requests.value))
    } else {
      none
    },
  }
}

fn writes_of(requests: [Request]) -> Frozen<List<Request>> {
  claim result.value == requests.filter(request => request.value is not none)

  Frozen.of(requests.filter(request => not request.is_delete()))
}

pub fn compare(requests: Frozen<List<Request>>) -> List<Score> {
  claim terminates
  claim result.size == Policy.all.size
  claim every index, each_policy in Policy.all {
    result[index] == Score.of(finished_bench(requests, each_policy))
  }

  Policy.all.map(policy => Score.of(finished_bench(requests, policy)))
}

// Runs the whole list on a new card, with no cuts.
fn finished_bench(requests: Frozen<List<Request>>, policy: Policy) -> Bench {
  claim result.requests.value == requests.value and result.requests_done == requests.value.size
  claim result.card.policy == policy and result.card.in_flight() is none
  claim result.card.chip.cuts() == 0 and result.counters.cut_off_writes == 0

  var bench = Bench.new(requests, policy)
  bench.finish()
  bench
}

pub type Ratio = Decimal(2)

// Writes on the chip for each of the host's, or none before the first of those.
pub fn Score.amplification(self) -> Ratio? {
  claim (result is none) == (@writes_done == 0)

  // It's the nearest hundredth, and a half goes up.
  claim if result is some(ratio) and @writes_done > 0 and @extra_writes >= 0 {
    (2 * ratio.units - 1) * @writes_done
      <= 200 * (@writes_done + @extra_writes)
      < (2 * ratio.units + 1) * @writes_done
  }

  if @writes_done == 0 { return none }
  Ratio.from_ratio(@writes_done + @extra_writes, @writes_done, :half_up)
    else panic("the counts are too small to overflow a ratio")
}

pub fn Score.erases(self) -> Int { @erase_counts.sum() }

// A card is worn out when its first block is, so this is what limits its life.
pub fn Score.worst_wear(self) -> Int { @erase_counts.max() else panic("the chip has blocks") }

pub fn Score.wear_gap(self) -> Int {
  @worst_wear() - (@erase_counts.min() else panic("the chip has blocks"))
}
