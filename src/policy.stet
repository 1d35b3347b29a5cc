// Which block to clean next. A policy decides only what cleaning costs: the card keeps its data
// whichever block it's given.
import ./chip { Block, block_count, block_size }

must only panic explicitly

// The widest gap in erase counts that `even_wear` lets pass.
pub const max_wear_gap = 4

pub table Policy | title: Str     | rule: Str {
  greedy         | "Greedy"       | "the block with the fewest current pages"
  round_robin    | "Round robin"  | "the next block in turn, whatever it holds"
  cost_benefit   | "Cost-benefit" | "the best of pages freed × (age + 1) ÷ pages moved"
  even_wear      | "Even wear"    | "greedy's choice, unless a block lags in wear"
}

// What a policy knows about a block. Its age is the number of the host's writes and markers since
// its newest data.
pub data Summary { current_pages: PageCount, age: Size, erases: Size }

pub type PageCount = Int where 0 <= it <= block_size

pub fn Policy.choose(self, blocks: [Summary; block_count], spare: Block) -> Block {
  // The spare is where the survivors go, so it can't be the block that they leave.
  claim result != spare
  claim @is_best(blocks, spare, result)
  claim @is_worthwhile(blocks, spare, result)

  // Going round from the spare shares ties out, where a fixed order would wear the first blocks.
  var best: Block = (spare + 1) % block_count
  most_erases = blocks.map(block => block.erases).max() else panic("the chip has blocks")
  for distance in 2..block_count {
    invariant best != spare and turn_of(best, spare) < distance
    invariant every other in 0..block_count {
      if 0 < turn_of(other, spare) < distance { @goes_before(blocks, spare, best, other) }
    }

    candidate = (spare + distance) % block_count
    if @prefers(blocks[candidate], blocks[best], most_erases) { best = candidate }
  }

  best
}

fn Policy.prefers(self, a: Summary, b: Summary, most_erases: Size) -> Bool {
  match self {
    :greedy => a.current_pages < b.current_pages
    :round_robin => false
    :cost_benefit => benefit(a) * b.current_pages > benefit(b) * a.current_pages
    :even_wear => wear_rank(a, most_erases) < wear_rank(b, most_erases)
  }
}

// Old data is likely to stay put, so the room that's won beside it is worth more. The + 1 makes
// room in the newest block worth something. `prefers` multiplies across instead of dividing by the
// cost, since a block can have nothing to move.
fn benefit(block: Summary) -> Int { (block_size - block.current_pages) * (block.age + 1) }

// Blocks that lag come first, and then the emptiest.
fn wear_rank(block: Summary, most_erases: Size) -> (Bool, Int) {
  (most_erases - block.erases <= max_wear_gap, block.current_pages)
}

// No block but the spare ranks above the victim, and a tie goes to the first after the spare.
pub spec fn Policy.is_best(
  self,
  blocks: [Summary; block_count],
  spare: Block,
  victim: Block,
) -> Bool {
  victim != spare and every other in 0..block_count {
    if other != spare { @goes_before(blocks, spare, victim, other) }
  }
}

// Cleaning a full block frees nothing. While another has room, it's done only to spread the wear.
pub spec fn Policy.is_worthwhile(
  self,
  blocks: [Summary; block_count],
  spare: Block,
  victim: Block,
) -> Bool {
  blocks[victim].current_pages < block_size
    or (every other in 0..block_count {
      other == spare or blocks[other].current_pages == block_size
    })
    or (self is :round_robin and turn_of(victim, spare) == 1)
    or (self is :even_wear and any other in blocks { other.erases > blocks[victim].erases })
}

spec fn Policy.goes_before(
  self,
  blocks: [Summary; block_count],
  spare: Block,
  a: Block,
  b: Block,
) -> Bool {
  (a_class, a_cost) = @rank(blocks, blocks[a])
  (b_class, b_cost) = @rank(blocks, blocks[b])
  (a_class, a_cost, turn_of(a, spare)) <= (b_class, b_cost, turn_of(b, spare))
}

// How far round from the spare a block is.
pub spec fn turn_of(block: Block, spare: Block) -> Int {
  if block >= spare { block - spare } else { block + block_count - spare }
}

// README.md's table of policies, as ranks. The lowest goes first.
spec fn Policy.rank(self, blocks: [Summary; block_count], block: Summary) -> (Int, Int) {
  match self {
    :greedy => (0, block.current_pages)
    :round_robin => (0, 0)
    // Twelve times pages freed ÷ pages moved is a whole number.
    :cost_benefit => match block.current_pages {
      0 => (0, 0)
      1 => (1, -36 * (block.age + 1))
      2 => (1, -12 * (block.age + 1))
      3 => (1, -4 * (block.age + 1))
      else => (1, 0)
    }
    :even_wear => {
      lags = any other in blocks { other.erases > block.erases + 4 }
      (if lags { 0 } else { 1 }, block.current_pages)
    }
  }
}
