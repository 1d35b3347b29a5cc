// The numbers by which policies are compared: extra writes, and how evenly the blocks wear.
import ./bench { Bench }
import ./card { Write }
import ./chip { block_count }
import ./policy { Policy }

pub data Score {
  policy: Policy,
  host_writes: Int,
  extra_writes: Int,
  erase_counts: [Size; block_count],
}

pub fn Score.of(run: Bench) -> Score {
  claim result.policy == run.card.policy and result.host_writes == run.done

  // Every write that the chip began is counted once, apart from a host's write that's under way.
  claim result.host_writes + result.extra_writes + Int(run.card.in_flight() is not none)
    == run.card.chip.history.count(incident => incident is :began(:writing(_, _)))
  claim every block in 0..block_count {
    result.erase_counts[block]
      == run.card.chip.history.count(incident => incident == :began(:erasing(block)))
  }

  Score {
    policy: run.card.policy,
    host_writes: run.done,
    extra_writes: run.counters.extra_writes(),
    erase_counts: run.card.chip.erase_counts,
  }
}

// Runs the whole list under each policy, on a new card and with no cuts.
pub fn compare(writes: Frozen<List<Write>>) -> List<Score> {
  Policy.all.map(policy => {
    var run = Bench.new(writes, policy)
    run.finish()
    Score.of(run)
  })
}

// Writes on the chip for each of the host's, or none before the first of those.
pub fn Score.amplification(self) -> F64? {
  if @host_writes == 0 { return none }
  F64(@host_writes + @extra_writes) / F64(@host_writes)
}

pub fn Score.erases(self) -> Int { @erase_counts.sum() }

// A card is worn out when its first block is, so this is what limits its life.
pub fn Score.worst_wear(self) -> Int { @erase_counts.max() else panic("the chip has blocks") }

pub fn Score.wear_gap(self) -> Int {
  @worst_wear() - (@erase_counts.min() else panic("the chip has blocks"))
}
