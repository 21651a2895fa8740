import /tests/model { small_sample, up_to }
import ./machine { Move, as_set }

test "a pair's distance is the length of its shortest merge" {
  for seed in 0..500 {
    sample = small_sample(u64(seed))
    pairs = Pairs.of(Machine(sample.rows, sample.forbidden))
    for a in 0..sample.rows.size {
      for b in 0..sample.rows.size { expect pairs.distance(a, b) == sample.fewest_inputs([a, b]) }
    }
  }
}

test "with homes, a distance is the length of the shortest merge that ends in one" {
  for seed in 0..500 {
    sample = small_sample(u64(seed))
    homes = sample.random_homes(u64(seed))
    pairs = Pairs.of(Machine(sample.rows, sample.forbidden), :one_of(homes))
    for a in 0..sample.rows.size {
      for b in 0..sample.rows.size {
        expect pairs.distance(a, b) == sample.fewest_inputs_to([a, b], homes)
      }
    }
  }
}

test "a way home is as short as can be, and is only missing if there's none" {
  for seed in 0..500 {
    sample = small_sample(u64(seed))
    homes = sample.random_homes(u64(seed))
    machine = Machine(sample.rows, sample.forbidden)
    pairs = Pairs.of(machine, :one_of(homes))
    for start in machine.states() {
      way = pairs.way_home(machine, start)
      expect way?.size == sample.fewest_inputs_to([start], homes)
      if way is some(inputs) {
        expect sample.run(start, inputs) is some(end) and homes.has(end)
      }
    }
  }
}

test "a state's partners are the lower ones that it can be merged with, nearest first" (seed: u64) {
  sample = small_sample(seed)
  pairs = Pairs.of(Machine(sample.rows, sample.forbidden))
  for a in 0..sample.rows.size {
    expected = up_to(a).filter_map(b => sample.fewest_inputs([a, b]).map(distance => (distance, b)))
    expect pairs.partners(a).map(partner => (Int(partner.distance), Int(partner.state)))
      == expected.sorted()
  }
}

test "forbidding the only merge keeps a pair apart" {
  rows: List<List<Int>> = [[0], [0], [1]]
  expect Pairs.of(Machine(rows)).unmergeable([0, 1, 2]) is none

  pairs = Pairs.of(Machine(rows, [Move { state: 2, input: 0 }]))
  expect pairs.unmergeable([0, 1]) is none
  expect pairs.unmergeable([0, 1, 2]) == (0, 2)
}

test "the spread of one state is its distance from home" {
  pairs = Pairs.of(Machine([[0], [0], [1], [3]]), :one_of([0]))
  expect pairs.spread([2], none) == 2 and pairs.spread([2], 2) == 2
  expect pairs.spread([2], 1) is none and pairs.spread([3], none) is none
}

test "a spread adds up the pairs' distances, unless one is over the limit" {
  for seed in 0..300 {
    sample = small_sample(u64(seed))
    pairs = Pairs.of(Machine(sample.rows, sample.forbidden))
    states = as_set(sample.starts)
    var total = 0, farthest = 0, all_merge = true
    for at, b in states {
      for a in states[..at] {
        if sample.fewest_inputs([a, b]) is some(distance) {
          total += distance
          farthest = max(farthest, distance)
        } else {
          all_merge = false
        }
      }
    }

    expected = if all_merge { some(total) } else { none }
    expect pairs.spread(states, none) == expected and pairs.spread(states, farthest) == expected
    if farthest > 0 { expect pairs.spread(states, farthest - 1) is none }
  }
}
