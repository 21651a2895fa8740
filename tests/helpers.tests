// Asks the package about a sample, and checks its plans against the model.

import resetword { Machine, Move, Plan, State, find_reset, find_reset_to }
import ./model { Sample, up_to }

// These stop a search before it starts, in a narrow sweep and in a wide one.
pub const efforts: List<Size> = [0, 500, 5000, 50_000]

pub fn machine_of(sample: Sample) -> Machine { Machine(sample.rows, sample.forbidden) }

pub fn from_anywhere(rows: [List<State>]) -> Sample { Sample { rows, starts: up_to(rows.size) } }

// Lists every machine that has three states and two inputs, with every state as a start.
pub fn samples_of_three_states() -> List<Sample> {
  // Each of the six moves takes two bits, which give its target or else forbid it.
  List.filled_by(1 << 12, code => {
    var sample = from_anywhere([[0, 0], [0, 0], [0, 0]])
    for at in 0..6 {
      move = Move { state: at / 2, input: at % 2 }
      match (code >> (2 * at)) & 3 {
        3 => sample.forbidden.push(move)
        target => sample.rows[move.state][move.input] = target
      }
    }

    sample
  })
}

// Returns the plan that `find_reset` gives, or `find_reset_to` if there are homes, after checking
// where it ends.
pub fn plan_for(sample: Sample, effort: Size, homes: List<State>? = none) -> Plan? {
  machine = machine_of(sample)
  plan = if homes is some(named) {
    :shortest(found) | :best_found(found) =
      find_reset_to(machine, sample.starts, named, effort) else return none
    found
  } else {
    :shortest(found) | :best_found(found) =
      find_reset(machine, sample.starts, effort) else return none
    found
  }

  expect_final_state(sample, plan, homes)
  plan
}

// Checks all that a plan says, which is too slow for a long one.
pub fn expect_works(sample: Sample, plan: Plan, homes: List<State>? = none) {
  expect_final_state(sample, plan, homes)
  expect plan.possibilities.size == plan.inputs.size + 1
  for step, states in plan.possibilities {
    expect sample.run_all(sample.starts, plan.inputs[..step]) == states
  }
}

fn expect_final_state(sample: Sample, plan: Plan, homes: List<State>?) {
  expect sample.run_all(sample.starts, plan.inputs) == [plan.final_state]
  if homes is some(named) { expect named.has(plan.final_state) }
}
