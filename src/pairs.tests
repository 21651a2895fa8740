import /tests/model { small_sample }
import ./machine { Move }

test "a pair's distance is the length of its shortest merge" {
  for seed in 0..500 {
    sample = small_sample(u64(seed))
    pairs = Pairs.of(Machine(sample.rows, sample.forbidden))
    for a in 0..sample.rows.size {
      for b in 0..sample.rows.size { expect pairs.distance(a, b) == sample.fewest_inputs([a, b]) }
    }
  }
}

test "each pair that can be merged is listed once, under its distance" (seed: u64) {
  sample = small_sample(seed)
  pairs = Pairs.of(Machine(sample.rows, sample.forbidden))
  var listed = Map<(Int, Int), Int>()
  for distance, level in pairs.by_distance {
    for pair in level {
      expect listed.put((Int(min(pair.a, pair.b)), Int(max(pair.a, pair.b))), distance) is none
    }
  }

  for b in 0..sample.rows.size {
    for a in 0..=b { expect listed.get((a, b)) == pairs.distance(a, b) }
  }
}

test "forbidding the only merge keeps a pair apart" {
  rows: List<List<Int>> = [[0], [0], [1]]
  expect Pairs.of(Machine(rows)).unmergeable([0, 1, 2]) is none

  pairs = Pairs.of(Machine(rows, [Move { state: 2, input: 0 }]))
  expect pairs.unmergeable([0, 1]) is none
  expect pairs.unmergeable([0, 1, 2]) == (0, 2)
}
