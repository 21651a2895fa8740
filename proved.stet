// Rules that compare two calls. Nothing imports this file, but `stet prove` proves it.

import ./resetword { Machine, State, find_reset }

// If an effort of 0 gives a plan, so does every other, and it's no longer.
pub proof fn no_longer_than_at_effort_0(machine: Machine, starts: [State], effort: Size) {
  claim if find_reset(machine, starts, 0) returns :shortest(quick) | :best_found(quick) {
    if find_reset(machine, starts, effort) returns outcome {
      outcome is :shortest(plan) | :best_found(plan) and plan.inputs.size <= quick.inputs.size
    }
  }
}
