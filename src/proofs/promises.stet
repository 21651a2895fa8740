// What follows from the fault that an outcome names, or from its naming none.

part of resetword

proof fn same_fault(
  outcome: HomeOutcome,
  machine: Machine,
  goal: Goal,
  states: [Int],
  others: [Int],
) {
  require have_same_states(states, others), outcome.names_first_fault(machine, goal, states)
  claim outcome.names_first_fault(machine, goal, others)
}

// Each fault rules out every sequence, and so those that repeat one input.
proof fn what_faults_rule_out(outcome: HomeOutcome, machine: Machine, goal: Goal, states: [Int]) {
  require outcome.names_first_fault(machine, goal, states)
  claim if outcome.is_fault() {
    not can_reset(machine, goal, states) and matches_repeating(machine, goal, states, none)
  }
}

// A single start can't be one of a pair, and its way home is a reset.
proof fn one_start(
  outcome: HomeOutcome,
  machine: Machine,
  goal: Goal,
  states: [Int],
  starts: [Int],
) {
  require is_state_set(machine, states), have_same_states(states, starts)
  require outcome.names_first_fault(machine, goal, states)
  claim if every start in starts { start == starts[0] } {
    states.size == 1
      and (outcome is :no_way_home(_)
        or (not outcome.is_fault() and can_reset(machine, goal, states)))
  }
}
