// Tests `find_reset_to`, as a caller sees it.

import resetword {
  HomeOutcome, HomesError, Machine, Move, Plan, State, default_effort, find_reset, find_reset_to,
}
import /samples/machines { belt, slider, with_bin }
import ./helpers {
  efforts, expect_works, from_anywhere, machine_of, plan_for, samples_of_three_states,
}
import ./model { Sample, random_sample, small_sample, up_to }

fn outcome_of(sample: Sample, homes: [State], effort: Size = default_effort) -> HomeOutcome {
  find_reset_to(machine_of(sample), sample.starts, homes, effort)
}

// Returns the first of the three faults that the model finds.
fn first_fault(sample: Sample, homes: [State]) -> HomeOutcome? {
  starts = up_to(sample.rows.size).filter(state => sample.starts.has(state))
  pairs = starts.flat_map(b => starts.filter(a => a < b).map(a => (a, b)))
  for (a, b) in pairs {
    if sample.fewest_inputs([a, b]) is none { return :never_merge(a, b) }
  }

  for start in starts {
    if sample.fewest_inputs_to([start], homes) is none { return :no_way_home(start) }
  }

  for (a, b) in pairs {
    if sample.fewest_inputs_to([a, b], homes) is none { return :never_home_together(a, b) }
  }

  none
}

// Checks all that an outcome says against the model.
fn expect_true_of(sample: Sample, homes: [State], outcome: HomeOutcome) {
  if first_fault(sample, homes) is some(fault) {
    expect outcome == fault
    return
  }

  match outcome {
    :shortest(plan) => {
      expect_works(sample, plan, homes)
      expect sample.fewest_inputs_to(sample.starts, homes) == plan.inputs.size
    }
    :best_found(plan) => expect_works(sample, plan, homes)
    :never_merge(_, _) | :no_way_home(_) | :never_home_together(_, _) => panic("there's no fault")
    :impossible => expect sample.fewest_inputs_to(sample.starts, homes) is none
    :undecided => {}
  }
}

fn expect_shortest(outcome: HomeOutcome, inputs: [Int], final_state: State) {
  expect outcome is :shortest(plan) and plan.inputs == inputs and plan.final_state == final_state
}

test "small machines get a final answer, which the model agrees with" {
  for seed in 0..2000 {
    sample = small_sample(u64(seed))
    homes = sample.random_homes(u64(seed))
    outcome = outcome_of(sample, homes)
    expect outcome is not :best_found(_) | :undecided
    expect_true_of(sample, homes, outcome)
  }
}

test "an answer is true wherever the effort runs out" (seed: u64, effort: u16) {
  sample = small_sample(seed)
  homes = sample.random_homes(seed)
  expect_true_of(sample, homes, outcome_of(sample, homes, effort))
}

test "no plan is longer than the one without homes and the shortest way home from its end" {
  for seed in 0..500 {
    sample = random_sample(u64(seed), max_states: 30)
    homes = sample.random_homes(u64(seed))
    for effort in efforts {
      first = plan_for(sample, effort) else continue
      rest = sample.fewest_inputs_to([first.final_state], homes) else continue
      expect plan_for(sample, effort, homes) is some(plan)
        and plan.inputs.size <= first.inputs.size + rest
    }
  }
}

test "no effort gives a longer plan than an effort of 0 does" {
  for seed in 0..500 {
    sample = random_sample(u64(seed), max_states: 30)
    homes = sample.random_homes(u64(seed))
    unsearched = plan_for(sample, 0, homes) else continue
    for effort in efforts {
      expect plan_for(sample, effort, homes) is some(plan)
        and plan.inputs.size <= unsearched.inputs.size
    }
  }
}

test "with nothing forbidden, a machine that can be reset to a home gets a plan at any effort" {
  for seed in 0..1000 {
    sample = Sample { ..small_sample(u64(seed)), forbidden: [] }
    homes = sample.random_homes(u64(seed))
    if sample.fewest_inputs_to(up_to(sample.rows.size), homes) is none { continue }
    for effort in efforts { expect plan_for(sample, effort, homes) is not none }
  }
}

test "if every state is a home, the answer is the one without homes" {
  for seed in 0..500 {
    sample = random_sample(u64(seed), max_states: 30)
    machine = machine_of(sample)
    for effort in efforts {
      expected: HomeOutcome = match find_reset(machine, sample.starts, effort) {
        :shortest(plan) => :shortest(plan)
        :best_found(plan) => :best_found(plan)
        :never_merge(a, b) => :never_merge(a, b)
        :impossible => :impossible
        :undecided => :undecided
      }

      expect outcome_of(sample, machine.states().reversed() + [0], effort) == expected
    }
  }
}

test "every machine with three states and two inputs gets a true answer, and a short one at once" {
  homes: List<State> = each([0], [0, 1])
  for sample in samples_of_three_states() {
    for effort in [0, 500, default_effort] {
      outcome = outcome_of(sample, homes, effort)
      expect_true_of(sample, homes, outcome)
      if sample.fewest_inputs_to(sample.starts, homes) == 1 {
        expect outcome is :shortest(plan) | :best_found(plan) and plan.inputs.size == 1
      }
    }
  }
}

test "the order of the homes doesn't matter, and nor do repeats" {
  for seed in 0..500 {
    sample = random_sample(u64(seed), max_states: 15)
    homes = sample.random_homes(u64(seed))
    for effort in efforts {
      expect outcome_of(sample, homes.reversed() + homes, effort)
        == outcome_of(sample, homes, effort)
    }
  }
}

test "a shortest plan without homes is still shortest if it ends in one, at the same effort" {
  for seed in 0..500 {
    sample = random_sample(u64(seed), max_states: 30)
    for effort in efforts {
      :shortest(plan) = find_reset(machine_of(sample), sample.starts, effort) else continue
      expect outcome_of(sample, [plan.final_state], effort) is :shortest(_)
    }
  }
}

test "a slider is sent to the stop that's nearer its home" {
  expect_shortest(outcome_of(from_anywhere(slider(5)), [3]), [1, 1, 1, 1, 0], 3)

  homes: List<State> = each([1, 2], [2, 1, 2])
  expect outcome_of(from_anywhere(slider(5)), homes) == :shortest(Plan {
    inputs: [0, 0, 0, 0, 1],
    possibilities: [[0, 1, 2, 3, 4], [0, 1, 2, 3], [0, 1, 2], [0, 1], [0], [1]],
    final_state: 1,
  })
}

test "a slider whose stops are equally near its home is sent to the lower" {
  sample = from_anywhere(slider(5))
  expect outcome_of(sample, [2], 0) is :best_found(plan) and plan.inputs == [0, 0, 0, 0, 1, 1]
  expect_shortest(outcome_of(sample, [2]), [0, 0, 0, 0, 1, 1], 2)
}

test "a slider is sent to its farther stop if the nearer mustn't be hit" {
  sample = Sample { ..from_anywhere(slider(5)), forbidden: [Move { state: 4, input: 1 }] }
  expect outcome_of(sample, [3], 0) is :best_found(plan) and plan.inputs == [0, 0, 0, 0, 1, 1, 1]
  expect_shortest(outcome_of(sample, [3]), [0, 0, 0, 0, 1, 1, 1], 3)
}

test "a single start goes to its nearest home, with no search" {
  expect_shortest(find_reset_to(Machine(slider(5)), [4], [0, 2], effort: 0), [0, 0], 2)
  expect_shortest(find_reset_to(Machine(slider(5)), [2], [0, 2], each(0, default_effort)), [], 2)
}

const jtag_port: List<List<State>> = [
  [1, 0],
  [1, 2],
  [3, 9],
  [4, 5],
  [4, 5],
  [6, 8],
  [6, 7],
  [4, 8],
  [1, 2],
  [10, 0],
  [11, 12],
  [11, 12],
  [13, 15],
  [13, 14],
  [11, 15],
  [1, 2],
]

test "a JTAG port ends in one of its two shift states, or anywhere if every state is a home" {
  expect_shortest(outcome_of(from_anywhere(jtag_port), [4, 11]), [0, 1, 0, 1, 1, 1, 0, 0], 4)
  expect_shortest(outcome_of(from_anywhere(jtag_port), up_to(16)), [1, 1, 1, 1, 1], 0)
}

test "a home keeps the parts out of the scrap bin" {
  expect find_reset(Machine(belt), [0, 1, 2]) is :shortest(plan)
    and plan.inputs == [0]
    and plan.final_state == 3
  expect_shortest(find_reset_to(Machine(belt), [0, 1, 2], [0]), [2, 1, 1, 2, 1, 1], 0)
}

test "it takes no search to keep out of a scrap bin" {
  sample = Sample { rows: with_bin(slider(50)), starts: up_to(50) }
  expect outcome_of(sample, [10], 0) is :best_found(plan) and plan.inputs.size == 49 + 10
  expect_true_of(sample, [10], outcome_of(sample, [10], 0))
}

test "the first of the three faults is given, at any effort" {
  effort = each(0, default_effort)
  expect outcome_of(from_anywhere(belt), [0], effort) == :no_way_home(3)

  jamming = Sample { rows: belt, forbidden: [Move { state: 0, input: 2 }], starts: [0, 1] }
  expect outcome_of(jamming, [0], effort) == :never_home_together(0, 1)
  expect outcome_of(from_anywhere([[0], [1]]), [0], effort) == :never_merge(0, 1)
}

test "the pair that's named is the one whose higher state is lowest, with or without homes" {
  // Four pairs can never be merged, and 0 and 3 are one of them.
  machine = Machine(
    [[0, 0], [0, 1], [2, 0], [3, 3]],
    [Move { state: 1, input: 1 }, Move { state: 2, input: 0 }],
  )
  expect find_reset(machine, machine.states()) == :never_merge(1, 2)
  expect find_reset_to(machine, machine.states(), [0]) == :never_merge(1, 2)
}

test "a start has no way to another home if the machine has no inputs" {
  expect find_reset_to(Machine([[], []]), [0], [1]) == :no_way_home(0)
}

test "it can be impossible though any two starts can end in a home" {
  machine = Machine([[0, 2], [0, 0], [3, 1], [3, 3]])
  expect find_reset_to(machine, [0, 1, 2], [0]) == :impossible
  expect_shortest(find_reset_to(machine, [0, 2], [0]), [1, 1, 0], 0)
}

test "one input that leads home is found with no search, though another merges the starts too" {
  expect_shortest(outcome_of(from_anywhere([[0, 2], [0, 2], [0, 2]]), [2], 0), [1], 2)
  expect_shortest(
    outcome_of(Sample { rows: [[0, 0], [0, 2], [0, 2]], starts: [1, 2] }, [2], 0),
    [1],
    2,
  )
}

test "the homes have to be states, and are checked after the starts" {
  machine = Machine(slider(5))
  expect find_reset_to(machine, machine.states(), []) fails :no_homes
  expect find_reset_to(machine, machine.states(), [1, 7, -1]) fails :unknown_home(7)
  expect find_reset_to(machine, machine.states(), [-1, 5]) fails :unknown_home(-1)
  expect find_reset_to(machine, [9], [7]) fails :unknown_start(9)
  expect find_reset_to(machine, [], []) fails :no_starts
  expect "{HomesError.no_homes}" == "there are no homes"
  expect "{HomesError.unknown_home(7)}" == "home 7 isn't in the table"
}
