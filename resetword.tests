import random
import ./samples/machines as samples { random_rows, slider, two_bins, wheel }
import ./tests/helpers {
  efforts, expect_works, from_anywhere, machine_of, plan_for, samples_of_three_states,
}
import ./tests/model { Sample, random_sample, small_sample, up_to }

fn outcome_of(sample: Sample, effort: Size = default_effort) -> Outcome {
  find_reset(machine_of(sample), sample.starts, effort)
}

// Checks all that an outcome says against the model.
fn expect_true_of(sample: Sample, outcome: Outcome) {
  starts = Set.of(sample.starts)
  has_bad_pair = starts.any(a => starts.any(b => a < b and sample.fewest_inputs([a, b]) is none))
  expect has_bad_pair == (outcome is :never_merge(_, _))

  match outcome {
    :shortest(plan) => {
      expect_works(sample, plan)
      expect sample.fewest_inputs(sample.starts) == plan.inputs.size
    }
    :best_found(plan) => expect_works(sample, plan)
    :never_merge(a, b) => {
      expect a < b and starts.has(a) and starts.has(b) and sample.fewest_inputs([a, b]) is none
    }
    :impossible => expect sample.fewest_inputs(sample.starts) is none
    :undecided => {}
  }
}

test "small machines get a final answer, which the model agrees with" {
  for seed in 0..2000 {
    sample = small_sample(u64(seed))
    outcome = outcome_of(sample)
    expect outcome is :shortest(_) | :never_merge(_, _) | :impossible
    expect_true_of(sample, outcome)
  }
}

test "an answer is true wherever the effort runs out" (seed: u64, effort: u16) {
  sample = small_sample(seed)
  expect_true_of(sample, outcome_of(sample, effort))
}

test "every machine with three states and two inputs gets a true answer" {
  for sample in samples_of_three_states() {
    for effort in [0, 500, default_effort] { expect_true_of(sample, outcome_of(sample, effort)) }
  }
}

fn shuffled_with_repeats<T: Owned + Copy>(items: [T], edit rng: random.Rng) -> List<T> {
  var mixed = items + items.filter(_ => rng.below(2) == 0)
  rng.shuffle(edit mixed)
  mixed
}

test "the order of the starts and of the forbidden moves doesn't matter, and nor do repeats" {
  var rng = random.new(1)
  for seed in 0..500 {
    sample = random_sample(u64(seed), max_states: 15)
    mixed = Sample {
      rows: sample.rows,
      forbidden: shuffled_with_repeats(sample.forbidden, edit rng),
      starts: shuffled_with_repeats(sample.starts, edit rng),
    }

    for effort in efforts {
      expect outcome_of(mixed, effort) == outcome_of(sample, effort)
    }
  }
}

test "with nothing forbidden, a machine that can be reset gets a plan at any effort" {
  for seed in 0..1000 {
    sample = Sample { ..small_sample(u64(seed)), forbidden: [] }
    everywhere = Sample { ..sample, starts: up_to(sample.rows.size) }
    can_be_reset = sample.fewest_inputs(everywhere.starts) is not none
    for effort in efforts {
      if can_be_reset {
        expect outcome_of(everywhere, effort) is :shortest(_) | :best_found(_)
        expect outcome_of(sample, effort) is :shortest(_) | :best_found(_)
      } else {
        expect outcome_of(everywhere, effort) is :never_merge(_, _)
      }
    }
  }
}

test "no effort gives a longer plan than an effort of 0 does" {
  for seed in 0..300 {
    sample = random_sample(u64(seed), max_states: 30)
    unsearched = plan_for(sample, 0) else continue
    for effort in efforts {
      expect plan_for(sample, effort) is some(plan) and plan.inputs.size <= unsearched.inputs.size
    }
  }
}

test "a wheel takes its known number of inputs" {
  size = each(1..=14)
  expect outcome_of(from_anywhere(wheel(size))) is :shortest(plan)
    and plan.inputs.size == (size - 1) * (size - 1)
}

test "the README's example gives the plan that it shows" {
  machine = Machine(wheel(4), forbidden: [Move { state: 2, input: 1 }])
  expect find_reset(machine, starts: [2, 3]) == :shortest(Plan {
    inputs: [0, 0, 1],
    possibilities: [[2, 3], [0, 3], [0, 1], [1]],
    final_state: 1,
  })
}

test "one start needs no inputs, even if the machine has none" {
  expect find_reset(Machine([[], []]), [1, 1], effort: 0)
    == :shortest(Plan { inputs: [], possibilities: [[1]], final_state: 1 })
}

test "two starts that only ever swap places are returned" {
  expect find_reset(Machine([[1], [2], [1]]), [2, 1]) == :never_merge(1, 2)
}

test "two starts can never be merged if the machine has no inputs" {
  expect find_reset(Machine([[], []]), [0, 1]) == :never_merge(0, 1)
}

test "the greatest effort is allowed" {
  expect outcome_of(from_anywhere(wheel(4)), 1 << 56) is :shortest(plan)
    and plan.inputs == [1, 0, 0, 0, 1, 0, 0, 0, 1]
}

test "states that can't be merged don't matter unless they're starts" {
  expect find_reset(Machine([[0], [0], [2]]), [0, 1]) is :shortest(plan) and plan.inputs == [0]
}

test "it can be impossible though every two starts can be merged" {
  machine = Machine(two_bins)
  expect find_reset(machine, [0, 1, 2]) == :impossible
  expect find_reset(machine, [0, 1, 2], effort: 0) == :undecided
}

test "repeating one input finds a way where the quick answer strands a start" {
  // Input 0 merges 0 and 1 at once, but strands 2 in state 3. Input 1 takes the long way round.
  machine = Machine([[0, 0], [0, 4], [3, 1], [3, 3], [4, 0]])
  expect find_reset(machine, [0, 1, 2], effort: 0) is :best_found(plan) and plan.inputs == [1, 1, 1]
  expect find_reset(machine, [0, 1, 2]) is :shortest(plan) and plan.inputs.size == 3
}

test "the search finds a way where the quick answer strands a start, and repeating doesn't help" {
  // Input 0 merges 0 and 1 at once, but strands 2 in state 3. It has to come after input 1.
  machine = Machine([[0, 0], [0, 4], [3, 1], [3, 3], [0, 4]])
  expect find_reset(machine, [0, 1, 2], effort: 0) == :undecided
  expect find_reset(machine, [0, 1, 2]) is :shortest(plan) and plan.inputs == [1, 0]
}

test "the starts have to be states, and there has to be one" {
  machine = Machine(wheel(3))
  expect find_reset(machine, []) fails :no_starts
  expect find_reset(machine, [0, 3]) fails :unknown_start(3)
  expect find_reset(machine, [-1]) fails :unknown_start(-1)
  expect "{StartsError.no_starts}" == "there are no starting states"
  expect "{StartsError.unknown_start(3)}" == "starting state 3 isn't in the table"
}

test "a refusal names the first start that's outside the table" {
  expect find_reset(Machine(slider(5)), [0, 7, -1]) fails :unknown_start(7)
  expect "{StartsError.unknown_start(7)}" == "starting state 7 isn't in the table"
}

test "the search finds a way where every pair's shortest merge is blocked" {
  // Input 0 merges every state but the last, which forbids it. Input 1 moves the last state to
  // 0, but is forbidden in 1. Only input 2, which swaps 1 for a spare state, is allowed at first.
  spare = 20
  last = 21
  sample = Sample {
    rows: up_to(last + 1)
      .map(n => [0, if n == last { 0 } else { n }, if n == 1 { spare } else { n }]),
    forbidden: [Move { state: last, input: 0 }, Move { state: 1, input: 1 }],
    starts: up_to(spare) + [last],
  }

  expect outcome_of(sample, 0) == :undecided
  expect outcome_of(sample) is :shortest(plan) and plan.inputs == [2, 1, 0]
}

test "an input that's forbidden at first doesn't hide one that's allowed" {
  // Input 0 sends every state home, but is forbidden in the last. Input 1 moves that state down.
  last = 19
  sample = Sample {
    rows: up_to(last + 1).map(n => [0, min(n, last - 1)]),
    forbidden: [Move { state: last, input: 0 }],
    starts: up_to(last + 1),
  }

  expect outcome_of(sample, 0) is :shortest(plan) | :best_found(plan) and plan.inputs == [1, 0]
}

test "a slider's home button is pressed, though a step merges a pair too" {
  sample = from_anywhere(up_to(20).map(n => [min(n + 1, 19), 0]))
  expect outcome_of(sample, 0) is :shortest(plan) | :best_found(plan) and plan.inputs == [1]
}

test "a large machine gets a quick answer, whichever of its inputs has a forbidden move" {
  var rng = random.new(each(u64(1), 2, 3, 4, 5))
  rows = random_rows(300, 3, edit rng)
  move = Move { state: rng.below(300), input: each(0..3) }
  sample = Sample { rows, forbidden: [move], starts: up_to(300) }
  expect outcome_of(sample, 0) is :best_found(plan)
    and sample.run_all(sample.starts, plan.inputs) == [plan.final_state]
}
