// Sends a slider of 3,000 states to a home in its middle. bench/main.stet times this, since a
// test that shares its processor can't.

import resetword { HomeOutcome, Machine, State, default_effort, find_reset_to }
import /samples/machines { slider }

const size = 3000
const home = 1500

// Up to the top stop and back down is one input shorter than down to the bottom stop and back up.
const fewest_inputs = 4498

fn expect_ends_home(rows: [List<State>], outcome: HomeOutcome) {
  :shortest(plan) | :best_found(plan) = outcome else panic("no plan")
  if plan.inputs.size != fewest_inputs { panic("the plan has {plan.inputs.size} inputs") }
  if plan.final_state != home { panic("the plan names another state") }

  for start in 0..size {
    var state = start
    for input in plan.inputs { state = rows[state][input] }
    if state != home { panic("a start ends in another state") }
  }
}

fn main() {
  rows = slider(size)
  machine = Machine(rows)
  for effort in [0, default_effort] {
    expect_ends_home(rows, find_reset_to(machine, machine.states(), [home], effort))
  }
}
