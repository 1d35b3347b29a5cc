// A chip whose blocks are all current, young and equally worn, apart from those given.
fn chip_with(changes: [(Block, Summary)]) -> [Summary; block_count] {
  var blocks = [Summary { current_pages: 4, age: 0, erases: 10 }; block_count]
  for (block, summary) in changes { blocks[block] = summary }
  blocks
}

fn holding(current_pages: PageCount, age: Size = 0, erases: Size = 10) -> Summary {
  Summary { current_pages, age, erases }
}

test "greedy takes the emptiest block, but never the spare" {
  blocks = chip_with([(1, holding(2)), (3, holding(0)), (6, holding(1))])
  expect Policy.greedy.choose(blocks, 3) == 6
}

test "a tie goes to the first block after the spare" {
  blocks = chip_with([(1, holding(1)), (6, holding(1))])
  expect Policy.greedy.choose(blocks, 4) == 6 and Policy.greedy.choose(blocks, 7) == 1
}

test "round robin takes the next block even if that frees nothing" {
  blocks = chip_with([(5, holding(0))])
  expect Policy.round_robin.choose(blocks, 2) == 3 and Policy.round_robin.choose(blocks, 7) == 0
}

test "cost-benefit takes a fuller block only if it's old enough to pay" {
  // Block 1 scores 3 × 3 ÷ 1 = 9, and block 2 scores 2 × (age + 1) ÷ 2.
  young = holding(1, age: 2)
  expect Policy.cost_benefit.choose(chip_with([(1, young), (2, holding(2, age: 7))]), 7) == 1
  expect Policy.cost_benefit.choose(chip_with([(1, young), (2, holding(2, age: 9))]), 7) == 2
}

test "cost-benefit counts from age + 1, so the newest block can win" {
  // Block 1 scores 3 × 1 ÷ 1 = 3, and block 2 scores 2 × (age + 1) ÷ 2.
  newest = holding(1, age: 0)
  expect Policy.cost_benefit.choose(chip_with([(1, newest), (2, holding(2, age: 2))]), 7) == 1
  expect Policy.cost_benefit.choose(chip_with([(0, holding(2, age: 2)), (1, newest)]), 7) == 0
  expect Policy.cost_benefit.choose(chip_with([(1, newest), (2, holding(2, age: 3))]), 7) == 2
}

test "cost-benefit puts a block with nothing to move first, and one with nothing to free last" {
  expect Policy.cost_benefit.choose(chip_with([(1, holding(1, age: 900)), (2, holding(0))]), 7) == 2
  expect Policy.cost_benefit.choose(chip_with([(0, holding(4, age: 900)), (5, holding(3))]), 7) == 5
}

test "even wear is greedy until a block is more than four erases behind" {
  expect Policy.even_wear.choose(chip_with([(1, holding(1)), (2, holding(4, erases: 6))]), 7) == 1
  expect Policy.even_wear.choose(chip_with([(1, holding(1)), (2, holding(4, erases: 5))]), 7) == 2
}
