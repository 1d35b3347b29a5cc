// Which block to clean next. A policy decides only what cleaning costs: the card keeps its data
// whichever block it's given.
import ./chip { Block, block_count, block_size }

// The widest gap in erase counts that `even_wear` lets pass.
pub const max_wear_gap = 4

pub table Policy | title: Str     | rule: Str {
  greedy         | "Greedy"       | "the block with the fewest current pages"
  round_robin    | "Round robin"  | "the next block in turn, whatever it holds"
  cost_benefit   | "Cost-benefit" | "the best of pages freed × age ÷ pages moved"
  even_wear      | "Even wear"    | "greedy's choice, unless a block lags in wear"
}

// What a policy knows about a block. Its age is the number of host writes since its newest data.
pub data Summary { current_pages: Int, age: Int, erases: Int }

pub fn Policy.choose(self, blocks: [Summary; block_count], spare: Block) -> Block {
  // The spare is where the survivors go, so it can't be the block that they leave.
  claim result != spare

  // Going round from the spare shares ties out, where a fixed order would wear the first blocks.
  var best: Block = (spare + 1) % block_count
  most_erases = blocks.map(block => block.erases).max() else panic("the chip has blocks")
  for distance in 2..block_count {
    candidate = (spare + distance) % block_count
    if @prefers(blocks[candidate], blocks[best], most_erases) { best = candidate }
  }

  best
}

fn Policy.prefers(self, a: Summary, b: Summary, most_erases: Int) -> Bool {
  match self {
    :greedy => a.current_pages < b.current_pages
    :round_robin => false
    :cost_benefit => benefit(a) * b.current_pages > benefit(b) * a.current_pages
    :even_wear => wear_rank(a, most_erases) < wear_rank(b, most_erases)
  }
}

// Old data is likely to stay put, so the room that's won beside it is worth more. `prefers`
// multiplies across instead of dividing by the cost, since a block can have nothing to move.
fn benefit(block: Summary) -> Int { (block_size - block.current_pages) * (block.age + 1) }

// Blocks that lag come first, and then the emptiest.
fn wear_rank(block: Summary, most_erases: Int) -> (Bool, Int) {
  (most_erases - block.erases <= max_wear_gap, block.current_pages)
}
