import /samples/machines { wheel }
import /tests/model { Sample, small_sample, up_to }
import ./machine { Move, as_set }

fn answer_for(sample: Sample) -> List<Input>? {
  machine = Machine(sample.rows, sample.forbidden)
  quick_answer(machine, Pairs.of(machine), as_set(sample.starts))
}

test "a quick answer merges every start, with no forbidden move" {
  for seed in 0..2000 {
    sample = small_sample(u64(seed))
    if answer_for(sample) is some(inputs) {
      expect sample.run_all(sample.starts, inputs)?.size == 1
    }
  }
}

test "it never gets stuck if nothing is forbidden and the whole machine can be reset" {
  for seed in 0..2000 {
    sample = Sample { ..small_sample(u64(seed)), forbidden: [] }
    if sample.fewest_inputs(up_to(sample.rows.size)) is not none {
      expect answer_for(sample) is not none
    }
  }
}

test "a blocked pair is passed over for a farther one" {
  // Input 0 would merge 0 and 1 at once, but 2 has to be moved out of the way first.
  sample = Sample {
    rows: [[0, 0], [0, 1], [2, 3], [3, 1]],
    forbidden: [Move { state: 2, input: 0 }],
    starts: [0, 1, 2],
  }

  expect answer_for(sample) == [1, 1, 0]
}

test "an input that a third state forbids is passed over for one that's as good" {
  // Input 0 or 1 merges the nearest pair, which is 0 and 1. State 2 is two inputs away.
  sample = Sample {
    rows: [[0, 0, 0], [0, 0, 1], [2, 2, 3], [3, 3, 0]],
    forbidden: [Move { state: 2, input: 0 }],
    starts: [0, 1, 2],
  }

  expect answer_for(sample) == [1, 2, 2]
}

test "it resets a machine that has far too many sets to search" {
  sample = Sample { rows: wheel(70), starts: up_to(70) }
  expect answer_for(sample) is some(inputs) and sample.run_all(sample.starts, inputs)?.size == 1
}

test "it gives up on a sequence that wouldn't be shorter than the one to beat" {
  machine = Machine(wheel(4))
  pairs = Pairs.of(machine)
  inputs = quick_answer(machine, pairs, machine.states()) else panic("no answer")
  expect quick_answer(machine, pairs, machine.states(), to_beat: inputs.size + 1) == inputs
  expect quick_answer(machine, pairs, machine.states(), to_beat: inputs.size) is none
}

test "with nothing forbidden, a merge is as short as the nearest pair's" (seed: u64) {
  sample = Sample { ..small_sample(seed), forbidden: [] }
  states = as_set(sample.starts)
  if states.size < 2 { return }

  machine = Machine(sample.rows)
  pairs = Pairs.of(machine)
  partners = machine.states().map(state => pairs.partners(state))
  distances =
    states.flat_map(a => states.filter(b => b < a).filter_map(b => sample.fewest_inputs([a, b])))
  expect merge_nearest(machine, pairs, partners, states)?.inputs.size == distances.min()
}
