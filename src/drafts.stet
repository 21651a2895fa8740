// Works out an answer in two stages: first a draft, and then the outcome with its whole plan.
// These functions are given the starts and the homes as sets, so that their order can't matter.
// The drafts pass on what's claimed of a finding, since the prover takes far longer to find that in
// their code, and every first `stet add` would wait for it.

part of resetword

// An answer whose plan is still just its inputs. The possibilities can take a hundred times as much
// memory, so they wait until the plan is known to fit.
type Draft<Answer> = fault(Answer) | searched(Finding)

fn draft_for(machine: Machine, states: [State], effort: Size) -> Draft<Outcome> {
  proved require is_state_set(machine, states)
  claim result.is_true_of(machine, :anywhere, states)
  claim match result {
    :fault(outcome) => outcome is :never_merge(a, b)
      and states.has(a)
      and states.has(b)
      and not can_join(machine, :anywhere, a, b)
    :searched(finding) => can_join_all(machine, :anywhere, states)
      and misses_no_easy_plan(finding, machine, :anywhere, states)
  }

  pairs = Pairs.of(machine)
  if pairs.unmergeable(states) is some((a, b)) { return :fault(:never_merge(a, b)) }
  :searched(reset_anywhere(machine, pairs, states, effort))
}

fn home_draft_for(
  machine: Machine,
  states: [State],
  homes: [State],
  effort: Size,
) -> Draft<HomeOutcome> {
  spec goal = Goal.one_of(homes)

  proved require is_state_set(machine, states)
  claim result.is_true_of(machine, goal, states)
  claim match result {
    :fault(outcome) => outcome.is_fault() and outcome.names_first_fault(machine, goal, states)
    :searched(finding) => can_join_all(machine, :anywhere, states)
      and can_join_all(machine, goal, states)
      and misses_no_easy_plan(finding, machine, goal, states)
  }

  claim if result is :searched(finding) {
    baseline = home_length_at_effort_0(machine, Pairs.of(machine), Pairs.of(machine, goal), states)
    improves_on(finding.inputs?.size, finding.is_finished, baseline, effort)
  }

  claim if draft_for(machine, states, effort) returns without_homes {
    keeps_up(result, without_homes, machine, goal, states[0])
  }

  proof if goal.accepts_all_of(machine) { joined_in_a_home(machine, goal) }
  proof if draft_for(machine, states, effort) returns :searched(finding)
      and finding.inputs is some(first) {
    joined_by_hand(machine, goal, states, first, machine.run(states[0], first))
  }

  pairs = Pairs.of(machine)
  if pairs.unmergeable(states) is some((a, b)) { return :fault(:never_merge(a, b)) }

  home_pairs = Pairs.of(machine, :one_of(homes))
  for start in states {
    if not home_pairs.has_way_home(start) { return :fault(:no_way_home(start)) }
  }

  if home_pairs.unmergeable(states) is some((a, b)) { return :fault(:never_home_together(a, b)) }
  :searched(lead_home(machine, pairs, home_pairs, states, effort))
}

// Returns what to say in place of a plan that has more than `room` inputs.
fn Draft.overrun(self, room: Int) -> RoomOutcome<Answer>? {
  :searched(finding) = self else return none
  length = try finding.inputs?.size
  if length <= room { return none }
  if finding.is_finished { :no_sequence_fits(length) } else { :none_found_to_fit(length) }
}

fn outcome_from(machine: Machine, states: [State], take draft: Draft<Outcome>) -> Outcome {
  proved require is_state_set(machine, states) and draft.works(machine, states)

  match take draft {
    :fault(outcome) => outcome
    :searched(finding) => with_plan(machine, states, finding)
  }
}

fn home_outcome_from(
  machine: Machine,
  states: [State],
  take draft: Draft<HomeOutcome>,
) -> HomeOutcome {
  proved require is_state_set(machine, states) and draft.works(machine, states)

  match take draft {
    :fault(outcome) => outcome
    :searched(finding) => as_home_outcome(with_plan(machine, states, finding))
  }
}

// Turns a finding into an outcome. This is the one step that lists a plan's possibilities.
fn with_plan(machine: Machine, states: [State], take finding: Finding) -> Outcome {
  proved require is_state_set(machine, states)
    and works_if_any(machine, :anywhere, states, finding.inputs)
  claim before follow(_, _, inputs) { old finding.inputs == inputs }
  claim (result is :shortest(_) | :impossible) == old finding.is_finished
  claim match result {
    :shortest(plan) | :best_found(plan) => old finding.inputs == plan.inputs
      and plan.works(machine, states)
      and plan.shows_possibilities(machine, states)
    :impossible | :undecided => old finding.inputs is none
    :never_merge(_, _) => false
  }

  Finding { inputs: found, is_finished } = take finding
  inputs = found else return if is_finished { :impossible } else { :undecided }
  plan = follow(machine, states, inputs) else never
  if is_finished { :shortest(plan) } else { :best_found(plan) }
}

fn as_home_outcome(take outcome: Outcome) -> HomeOutcome {
  match take outcome {
    :shortest(plan) => :shortest(plan)
    :best_found(plan) => :best_found(plan)
    :never_merge(a, b) => :never_merge(a, b)
    :impossible => :impossible
    :undecided => :undecided
  }
}

spec fn Draft.is_true_of(self, machine: Machine, goal: Goal, states: [Int]) -> Bool {
  if self is :searched(finding) { finding.is_true_of(machine, goal, states) } else { true }
}

spec fn Draft.works(self, machine: Machine, states: [Int]) -> Bool {
  if self is :searched(finding) {
    works_if_any(machine, :anywhere, states, finding.inputs)
  } else {
    true
  }
}

// Whether a draft with homes is no worse than by hand, and is the same if every state is a home.
spec fn keeps_up(
  draft: Draft<HomeOutcome>,
  without_homes: Draft<Outcome>,
  machine: Machine,
  goal: Goal,
  start: Int,
) -> Bool {
  match without_homes {
    :fault(first) => draft is :fault(outcome) and outcome.is_same_as(first)
    :searched(first) => {
      found = if draft is :searched(finding) { finding.inputs } else { none }
      matches_by_hand(machine, goal, start, first.inputs, found)
        and (not goal.accepts_all_of(machine) or draft == :searched(first))
    }
  }
}
