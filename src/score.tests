import ./test_lists { built_in_list, camera, list_of }

fn extra_writes(scores: [Score]) -> List<Int> { scores.map(score => score.extra_writes) }

fn scores_for(name: Str) -> List<Score> { compare(built_in_list(name).requests) }

test "a score's arithmetic" {
  score = Score {
    policy: :greedy,
    writes_done: 8,
    extra_writes: 2,
    erase_counts: [3, 9, 2, 4, 4, 4, 4, 4],
  }

  expect score.amplification() == 1.25
  expect score.erases() == 34 and score.worst_wear() == 9 and score.wear_gap() == 7
}

test "an empty list has no amplification" {
  for score in compare(Frozen.of([])) {
    expect score.amplification() is none and score.erases() == 0
  }
}

test "rewriting in order costs nothing extra under any policy" {
  for score in scores_for("In order") {
    // The first 28 writes need no erase, and then every fourth does.
    expect score.writes_done == 1000 and score.extra_writes == 0 and score.erases() == 243
  }
}

test "on hot and cold data, even wear is paid for in extra writes" {
  [greedy, round_robin, _, even_wear] = scores_for("Hot and cold") else panic("there are four")
  expect greedy.extra_writes < even_wear.extra_writes < round_robin.extra_writes
  expect round_robin.wear_gap() <= 1 and even_wear.wear_gap() <= 5 and greedy.wear_gap() > 50
}

test "the camera's deletes don't always pay, since its pages are soon written again" {
  list = list_of(camera)
  expect list.write_count() == 70 and list.delete_count == 4
  results = Comparison.of(list)
  expect extra_writes(results.scores) == [29, 38, 34, 29]
  expect results.without_deletes is some(scores) and extra_writes(scores) == [30, 33, 33, 30]
}

test "on Half deleted, the deletes pay under every policy" {
  results = Comparison.of(built_in_list("Half deleted"))
  others = results.without_deletes else panic("it has deletes")
  for index, score in results.scores {
    expect score.writes_done == 1000 and score.extra_writes < others[index].extra_writes
  }
}
