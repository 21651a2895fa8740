// The terms in which resetword.stet makes its claims about outcomes.

part of resetword

spec fn Outcome.length(self) -> Int? {
  if self is :shortest(plan) | :best_found(plan) { plan.inputs.size } else { none }
}

spec fn HomeOutcome.length(self) -> Int? {
  if self is :shortest(plan) | :best_found(plan) { plan.inputs.size } else { none }
}

spec fn HomeOutcome.is_fault(self) -> Bool {
  self is :never_merge(_, _) | :no_way_home(_) | :never_home_together(_, _)
}

spec fn HomeOutcome.names_first_fault(self, machine: Machine, goal: Goal, starts: [Int]) -> Bool {
  match self {
    :never_merge(a, b) => starts.has(a) and starts.has(b) and not can_join(machine, :anywhere, a, b)
    :no_way_home(start) => can_join_all(machine, :anywhere, starts)
      and starts.has(start)
      and not has_way_home(machine, goal, start)
      and every other in starts { other >= start or has_way_home(machine, goal, other) }
    :never_home_together(a, b) => can_join_all(machine, :anywhere, starts)
      and have_ways_home(machine, goal, starts)
      and starts.has(a)
      and starts.has(b)
      and not can_join(machine, goal, a, b)
    else => can_join_all(machine, :anywhere, starts) and can_join_all(machine, goal, starts)
  }
}

spec fn HomeOutcome.is_same_as(self, other: Outcome) -> Bool {
  match other {
    :shortest(plan) => self == :shortest(plan)
    :best_found(plan) => self == :best_found(plan)
    :never_merge(a, b) => self == :never_merge(a, b)
    :impossible => self == :impossible
    :undecided => self == :undecided
  }
}

proof fn same_fault(
  outcome: HomeOutcome,
  machine: Machine,
  goal: Goal,
  states: [Int],
  others: [Int],
) {
  require have_same_states(states, others), outcome.names_first_fault(machine, goal, states)
  claim outcome.names_first_fault(machine, goal, others)
}

// Each fault rules out every sequence, and so those that repeat one input.
proof fn what_faults_rule_out(outcome: HomeOutcome, machine: Machine, goal: Goal, states: [Int]) {
  require outcome.names_first_fault(machine, goal, states)
  claim if outcome.is_fault() {
    not can_reset(machine, goal, states) and matches_repeating(machine, goal, states, none)
  }
}

// A single start can't be one of a pair, and its way home is a reset.
proof fn one_start(
  outcome: HomeOutcome,
  machine: Machine,
  goal: Goal,
  states: [Int],
  starts: [Int],
) {
  require is_state_set(machine, states), have_same_states(states, starts)
  require outcome.names_first_fault(machine, goal, states)
  claim if every start in starts { start == starts[0] } {
    states.size == 1
      and (outcome is :no_way_home(_)
        or (not outcome.is_fault() and can_reset(machine, goal, states)))
  }
}
