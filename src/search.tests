import random
import /samples/machines { random_rows, slider, wheel }
import /tests/model { Sample, small_sample, up_to }
import ./machine { Move, as_set }

fn search(sample: Sample, known: List<Input>?, effort: Size = 100_000_000) -> Finding {
  machine = Machine(sample.rows, sample.forbidden)
  improve(machine, Pairs.of(machine), as_set(sample.starts), known, effort)
}

test "with nothing to beat, it finds a shortest sequence or that there's none" {
  for seed in 0..2000 {
    sample = small_sample(u64(seed))
    finding = search(sample, none)
    expect finding.is_finished and finding.inputs?.size == sample.fewest_inputs(sample.starts)
    if finding.inputs is some(inputs) { expect sample.run_all(sample.starts, inputs)?.size == 1 }
  }
}

test "with homes, it finds a shortest sequence that ends in one, or that there's none" {
  for seed in 0..2000 {
    sample = small_sample(u64(seed))
    homes = sample.random_homes(u64(seed))
    machine = Machine(sample.rows, sample.forbidden)
    pairs = Pairs.of(machine, :one_of(homes))
    finding = improve(machine, pairs, as_set(sample.starts), none, 100_000_000)
    expect finding.is_finished
    expect finding.inputs?.size == sample.fewest_inputs_to(sample.starts, homes)
    if finding.inputs is some(inputs) {
      expect sample.run_all(sample.starts, inputs) is some([end]) and homes.has(end)
    }
  }
}

test "it beats a sequence that's just one input too long" {
  sample = Sample { rows: wheel(3), starts: up_to(3) }
  expect search(sample, [0, 1, 0, 0, 1]) == Finding { inputs: [1, 0, 0, 1], is_finished: true }
}

test "it confirms a sequence that's already shortest" {
  sample = Sample { rows: wheel(3), starts: up_to(3) }
  expect search(sample, [1, 0, 0, 1]) == Finding { inputs: [1, 0, 0, 1], is_finished: true }
}

test "when its effort runs out, it keeps what was known and isn't finished" {
  sample = Sample { rows: wheel(3), starts: up_to(3) }
  expect search(sample, [1, 0, 0, 1], 0) == Finding { inputs: [1, 0, 0, 1], is_finished: false }
  expect search(sample, none, 0) == Finding { inputs: none, is_finished: false }
}

test "more effort gives shorter sequences, even where the search can't finish" {
  var rng = random.new(1)
  sample = Sample { rows: random_rows(200, 2, edit rng), starts: up_to(200) }
  var longer = Int.max_value()
  for effort in [200_000, 10_000_000] {
    finding = search(sample, none, effort)
    inputs = finding.inputs else panic("even a narrow sweep resets this machine")
    expect not finding.is_finished and inputs.size < longer
    expect sample.run_all(sample.starts, inputs)?.size == 1
    longer = inputs.size
  }
}

test "narrow sweeps that wander don't hide a short sequence" {
  // Inputs 0 and 1 shuffle the states. Input 2 merges them all, but it's only allowed in the states
  // that a combination leads to, so no set looks much more promising than another.
  var rng = random.new(1), left = up_to(60), right = up_to(60)
  rng.shuffle(edit left)
  rng.shuffle(edit right)
  var lock = Sample { rows: up_to(60).map(n => [left[n], right[n], 0]), starts: up_to(30) }
  open = lock.run_all(lock.starts, [0, 1, 1, 0, 1, 0, 0, 0, 1, 1]) else panic("nothing's forbidden")
  lock.forbidden = up_to(60).filter(n => not open.has(n)).map(state => Move { state, input: 2 })

  finding = search(lock, none, 10_000_000)
  expect finding.is_finished and finding.inputs?.size == 11
}

test "a set costs a fixed amount, and a lookup for each of its moves and pairs" {
  // The one input takes four states to three, two and one.
  machine = Machine([[0], [0], [1], [2]])
  var budget = Budget { left: 10_000 }
  expect sweep(machine, Pairs.of(machine), up_to(4), none, 1, edit budget).inputs == [0, 0, 0]
  expect 10_000 - budget.left == 3 * 200 + (4 + 3 + 2) + (3 + 1)
}

test "the narrow sweeps and the last one each get just half of the effort" {
  // A sweep of this machine costs 202.
  sample = Sample { rows: [[0], [0]], starts: [0, 1] }
  expect search(sample, none, 2 * 201) == Finding { inputs: none, is_finished: false }
  expect search(sample, none, 2 * 202) == Finding { inputs: [0], is_finished: true }
}

test "a set isn't followed if one of its pairs is too far apart to beat what's known" {
  // After either input the slider's ends are 18 apart, which only ties with the known sequence. So
  // it's enough to pay for those two sets.
  sample = Sample { rows: slider(20), starts: up_to(20) }
  two_sets = 2 * (cost_of_a_set + 20 + 19 * 18 / 2)
  expect search(sample, List.filled(19, 0), 2 * two_sets).is_finished
}
