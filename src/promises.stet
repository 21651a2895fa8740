// The terms in which resetword.stet makes its claims about outcomes.

part of resetword

spec fn Outcome.length(self) -> Int? {
  if self is :shortest(plan) | :best_found(plan) { plan.inputs.size } else { none }
}

spec fn HomeOutcome.length(self) -> Int? {
  if self is :shortest(plan) | :best_found(plan) { plan.inputs.size } else { none }
}

spec fn HomeOutcome.is_fault(self) -> Bool {
  self is :never_merge(_, _) | :no_way_home(_) | :never_home_together(_, _)
}

spec fn HomeOutcome.names_first_fault(self, machine: Machine, goal: Goal, starts: [Int]) -> Bool {
  match self {
    :never_merge(a, b) => starts.has(a) and starts.has(b) and not can_join(machine, :anywhere, a, b)
    :no_way_home(start) => can_join_all(machine, :anywhere, starts)
      and starts.has(start)
      and not has_way_home(machine, goal, start)
      and every other in starts { other >= start or has_way_home(machine, goal, other) }
    :never_home_together(a, b) => can_join_all(machine, :anywhere, starts)
      and have_ways_home(machine, goal, starts)
      and starts.has(a)
      and starts.has(b)
      and not can_join(machine, goal, a, b)
    else => can_join_all(machine, :anywhere, starts) and can_join_all(machine, goal, starts)
  }
}

spec fn HomeOutcome.is_same_as(self, other: Outcome) -> Bool {
  match other {
    :shortest(plan) => self == :shortest(plan)
    :best_found(plan) => self == :best_found(plan)
    :never_merge(a, b) => self == :never_merge(a, b)
    :impossible => self == :impossible
    :undecided => self == :undecided
  }
}
