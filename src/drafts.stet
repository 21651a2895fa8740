// Works out an answer in two stages: first a draft, and then the outcome with its whole plan.
// These functions are given the starts and the homes as sets, so that their order can't matter.

part of resetword

// An answer whose plan is still just its inputs. The possibilities can take a hundred times as much
// memory, so they wait until the plan is known to fit.
type Draft<Answer> = fault(Answer) | searched(Finding)

fn draft_for(machine: Machine, states: [State], effort: Size) -> Draft<Outcome> {
  proved require is_state_set(machine, states)
  claim result.is_true_of(machine, :anywhere, states)
  claim match result {
    :fault(outcome) => outcome is :never_merge(a, b)
      and states.has(a)
      and states.has(b)
      and not can_join(machine, :anywhere, a, b)
    :searched(_) => can_join_all(machine, :anywhere, states)
  }

  pairs = Pairs.of(machine)
  if pairs.unmergeable(states) is some((a, b)) { return :fault(:never_merge(a, b)) }
  :searched(reset_anywhere(machine, pairs, states, effort))
}

fn home_draft_for(
  machine: Machine,
  states: [State],
  homes: [State],
  effort: Size,
) -> Draft<HomeOutcome> {
  proved require is_state_set(machine, states)
  claim result.is_true_of(machine, Goal.one_of(homes), states)
  claim match result {
    :fault(outcome) =>
      outcome.is_fault() and outcome.names_first_fault(machine, Goal.one_of(homes), states)
    :searched(_) =>
      can_join_all(machine, :anywhere, states) and can_join_all(machine, Goal.one_of(homes), states)
  }

  pairs = Pairs.of(machine)
  if pairs.unmergeable(states) is some((a, b)) { return :fault(:never_merge(a, b)) }

  home_pairs = Pairs.of(machine, :one_of(homes))
  for start in states {
    if not home_pairs.has_way_home(start) { return :fault(:no_way_home(start)) }
  }

  if home_pairs.unmergeable(states) is some((a, b)) { return :fault(:never_home_together(a, b)) }
  :searched(lead_home(machine, pairs, home_pairs, states, effort))
}

// Returns what to say in place of a plan that has more than `room` inputs.
fn Draft.overrun(self, room: Int) -> RoomOutcome<Answer>? {
  :searched(finding) = self else return none
  length = try finding.inputs?.size
  if length <= room { return none }
  if finding.is_finished { :no_sequence_fits(length) } else { :none_found_to_fit(length) }
}

fn outcome_from(machine: Machine, states: [State], take draft: Draft<Outcome>) -> Outcome {
  proved require is_state_set(machine, states) and draft.works(machine, states)

  match take draft {
    :fault(outcome) => outcome
    :searched(finding) => with_plan(machine, states, finding)
  }
}

fn home_outcome_from(
  machine: Machine,
  states: [State],
  take draft: Draft<HomeOutcome>,
) -> HomeOutcome {
  proved require is_state_set(machine, states) and draft.works(machine, states)

  match take draft {
    :fault(outcome) => outcome
    :searched(finding) => as_home_outcome(with_plan(machine, states, finding))
  }
}

// Turns a finding into an outcome. This is the one step that lists a plan's possibilities.
fn with_plan(machine: Machine, states: [State], take finding: Finding) -> Outcome {
  proved require is_state_set(machine, states)
    and works_if_any(machine, :anywhere, states, finding.inputs)
  claim before follow(_, _, inputs) { old finding.inputs == inputs }
  claim (result is :shortest(_) | :impossible) == old finding.is_finished
  claim match result {
    :shortest(plan) | :best_found(plan) => old finding.inputs == plan.inputs
      and plan.works(machine, states)
      and plan.shows_possibilities(machine, states)
    :impossible | :undecided => old finding.inputs is none
    :never_merge(_, _) => false
  }

  Finding { inputs: found, is_finished } = take finding
  inputs = found else return if is_finished { :impossible } else { :undecided }
  plan = follow(machine, states, inputs) else never
  if is_finished { :shortest(plan) } else { :best_found(plan) }
}

fn as_home_outcome(take outcome: Outcome) -> HomeOutcome {
  match take outcome {
    :shortest(plan) => :shortest(plan)
    :best_found(plan) => :best_found(plan)
    :never_merge(a, b) => :never_merge(a, b)
    :impossible => :impossible
    :undecided => :undecided
  }
}

// It's given the starts as a set, so their order can't matter. It has no claims of its own, since
// those of `find_reset` are proved by reading its code.
fn outcome_for(machine: Machine, states: [State], effort: Size) -> Outcome {
  proved require is_state_set(machine, states)

  outcome_from(machine, states, draft_for(machine, states, effort))
}

// Like `outcome_for`, it's given sets, so that their order can't matter. It has too many paths to
// be read by the proofs of `find_reset_to`, so it repeats their claims for sets.
fn home_outcome_for(
  machine: Machine,
  states: [State],
  homes: [State],
  effort: Size,
) -> HomeOutcome {
  spec goal = Goal.one_of(homes)

  proved require is_state_set(machine, states)
  claim result.names_first_fault(machine, goal, states)
  claim if outcome_for(machine, states, effort) returns without_homes {
    result.keeps_up_with(without_homes, machine, goal)
  }

  claim if not result.is_fault() {
    baseline = home_length_at_effort_0(machine, Pairs.of(machine), Pairs.of(machine, goal), states)
    improves_on(result.length(), result is :shortest(_) | :impossible, baseline, effort)
  }

  claim matches_repeating(machine, goal, states, result.length())
  claim if can_reset_safely(machine, goal) and have_ways_home(machine, goal, states) {
    result is :shortest(_) | :best_found(_)
  }

  claim if result is :shortest(plan) | :best_found(plan) {
    homes.has(plan.final_state)
      and plan.works(machine, states)
      and plan.shows_possibilities(machine, states)
  }

  claim if result is :shortest(plan) { needs(machine, goal, states, plan.inputs.size) }
  claim if result is not :shortest(_) | :best_found(_) | :undecided {
    not can_reset(machine, goal, states)
  }

  claim if states.size == 1 { result is :shortest(_) | :no_way_home(_) }

  proof reset_if_safe(machine, goal, states)
  proof if goal.accepts_all_of(machine) { joined_in_a_home(machine, goal) }
  proof if outcome_for(machine, states, effort) returns :shortest(first) | :best_found(first) {
    joined_by_hand(machine, goal, states, first.inputs, first.final_state)
  }

  home_outcome_from(machine, states, home_draft_for(machine, states, homes, effort))
}

spec fn Draft.is_true_of(self, machine: Machine, goal: Goal, states: [Int]) -> Bool {
  if self is :searched(finding) { finding.is_true_of(machine, goal, states) } else { true }
}

spec fn Draft.works(self, machine: Machine, states: [Int]) -> Bool {
  if self is :searched(finding) {
    works_if_any(machine, :anywhere, states, finding.inputs)
  } else {
    true
  }
}
