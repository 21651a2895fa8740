// Rules that compare two calls, or that follow from the claims in resetword.stet. Nothing imports
// this file, but `stet prove` proves it.

import ./resetword {
  Machine, Move, State, find_reset, find_reset_to, find_reset_to_within, find_reset_within,
}
import ./src/goal { Goal }
import ./src/machine as machines { as_set, broken, have_same_states, same_set, stays_broken }
import ./src/merging { Sequence, can_reset, has_way_home, resets }
import ./src/repeating { matches_repeating, merges_by_repeating }
import ./src/safe { can_reset_safely, resets_safely }

// If an effort of 0 gives a plan, so does every other, and it's no longer.
pub proof fn no_longer_than_at_effort_0(machine: Machine, starts: [State], effort: Size) {
  claim if find_reset(machine, starts, 0) returns :shortest(first) | :best_found(first) {
    if find_reset(machine, starts, effort) returns outcome {
      outcome is :shortest(plan) | :best_found(plan) and plan.inputs.size <= first.inputs.size
    }
  }
}

// If one input resets the starts, the plan is no longer than that, at any effort.
pub proof fn one_input_is_enough(machine: Machine, starts: [State], input: Int, effort: Size) {
  require resets(machine, :anywhere, starts, [input])
  claim if find_reset(machine, starts, effort) returns outcome {
    outcome is :shortest(plan) | :best_found(plan) and plan.inputs.size <= 1
  }

  once_is_repeating(machine, :anywhere, starts, input)
}

// With nothing forbidden, a machine that can be reset as a whole gets a plan at any effort.
pub proof fn a_whole_reset_is_enough(machine: Machine, starts: [State], effort: Size) {
  require machine.forbids_nothing()
  require can_reset(machine, :anywhere, range_list(0, machine.state_count))
  claim if find_reset(machine, starts, effort) returns outcome {
    outcome is :shortest(_) | :best_found(_)
  }

  whole_reset_is_safe(machine, :anywhere)
}

// The order of the starts doesn't matter, and nor do repeats.
pub proof fn starts_are_a_set(machine: Machine, starts: [State], mixed: [State], effort: Size) {
  require have_same_states(starts, mixed)
  claim if find_reset(machine, starts, effort) returns outcome {
    if find_reset(machine, mixed, effort) returns other { outcome == other }
  }

  same_set(as_set(starts), as_set(mixed))
}

// The same goes for the forbidden moves.
pub proof fn forbidden_moves_are_a_set(rows: [List<State>], forbidden: [Move], mixed: [Move]) {
  require (every move in forbidden { mixed.has(move) }), every move in mixed { forbidden.has(move) }
  claim if Machine(rows, forbidden) returns machine { Machine(rows, mixed) == machine }
}

// A belt that's ordered to the length that was given is long enough.
pub proof fn the_length_given_is_enough(
  machine: Machine,
  starts: [State],
  room: Int,
  effort: Size,
) {
  claim if find_reset_within(machine, starts, room, effort) returns first
      and first is :no_sequence_fits(length) | :none_found_to_fit(length) {
    if find_reset_within(machine, starts, length, effort) returns again {
      again is :as_usual(:shortest(plan) | :best_found(plan)) and plan.inputs.size == length
    }
  }
}

// The rest are about homes.

// If an effort of 0 gives a plan, so does every other, and it's no longer.
pub proof fn no_longer_home_than_at_effort_0(
  machine: Machine,
  starts: [State],
  homes: [State],
  effort: Size,
) {
  claim if find_reset_to(machine, starts, homes, 0) returns :shortest(first) | :best_found(first) {
    if find_reset_to(machine, starts, homes, effort) returns outcome {
      outcome is :shortest(plan) | :best_found(plan) and plan.inputs.size <= first.inputs.size
    }
  }
}

// If one input takes every start to one home, the plan is no longer than that, at any effort.
pub proof fn one_input_is_enough_with_homes(
  machine: Machine,
  starts: [State],
  homes: [State],
  input: Int,
  effort: Size,
) {
  require resets(machine, Goal.one_of(as_set(homes)), starts, [input])
  claim if find_reset_to(machine, starts, homes, effort) returns outcome {
    outcome is :shortest(plan) | :best_found(plan) and plan.inputs.size <= 1
  }

  once_is_repeating(machine, Goal.one_of(as_set(homes)), starts, input)
}

// With nothing forbidden, a machine that can be reset to a home gets a plan at any effort.
pub proof fn a_whole_reset_is_enough_with_homes(
  machine: Machine,
  starts: [State],
  homes: [State],
  effort: Size,
) {
  require machine.forbids_nothing()
  require can_reset(machine, Goal.one_of(as_set(homes)), range_list(0, machine.state_count))
  claim if find_reset_to(machine, starts, homes, effort) returns outcome {
    outcome is :shortest(_) | :best_found(_)
  }

  whole_reset_is_safe(machine, Goal.one_of(as_set(homes)))
}

// The order of the starts and of the homes doesn't matter, and nor do repeats.
pub proof fn homes_are_a_set(
  machine: Machine,
  starts: [State],
  mixed_starts: [State],
  homes: [State],
  mixed_homes: [State],
  effort: Size,
) {
  require have_same_states(starts, mixed_starts), have_same_states(homes, mixed_homes)
  claim if find_reset_to(machine, starts, homes, effort) returns outcome {
    if find_reset_to(machine, mixed_starts, mixed_homes, effort) returns other { outcome == other }
  }

  same_set(as_set(starts), as_set(mixed_starts))
  same_set(as_set(homes), as_set(mixed_homes))
}

// A belt that's ordered to the length that was given is long enough.
pub proof fn the_length_given_is_enough_with_homes(
  machine: Machine,
  starts: [State],
  homes: [State],
  room: Int,
  effort: Size,
) {
  claim if find_reset_to_within(machine, starts, homes, room, effort) returns first
      and first is :no_sequence_fits(length) | :none_found_to_fit(length) {
    if find_reset_to_within(machine, starts, homes, length, effort) returns again {
      again is :as_usual(:shortest(plan) | :best_found(plan)) and plan.inputs.size == length
    }
  }
}

// Giving an input once is the shortest case of repeating it.
proof fn once_is_repeating(machine: Machine, goal: Goal, starts: [Int], input: Int) {
  require resets(machine, goal, starts, [input])
  claim not matches_repeating(machine, goal, starts, none)
  claim every length: Int {
    if matches_repeating(machine, goal, starts, length) { length <= 1 }
  }

  // This is the sequence that the plan has to match.
  once = Sequence { inputs: [input] }
  prove merges_by_repeating(machine, starts, once.inputs, 1)
}

// If every state can be reset, each has a way home. So every input is safe, unless it's forbidden.
proof fn whole_reset_is_safe(machine: Machine, goal: Goal) {
  require machine.forbids_nothing(), can_reset(machine, goal, range_list(0, machine.state_count))
  claim every state in 0..machine.state_count { has_way_home(machine, goal, state) }
  claim can_reset_safely(machine, goal)

  if machine.state_count == 0 { return }

  states = range_list(0, machine.state_count)
  prove every state in 0..machine.state_count { states[state] == state and states.has(state) }
  prove every state in 0..machine.state_count { has_way_home(machine, goal, state) }
  prove every sequence: Sequence {
    if resets(machine, goal, states, sequence.inputs) {
      resets_safely(machine, goal, sequence.inputs)
    }
  } by {
    inputs_in_table(machine, 0, sequence.inputs)
  }
}

proof fn inputs_in_table(machine: Machine, start: Int, inputs: [Int]) {
  require machine.run(start, inputs) != broken
  claim every input in inputs { 0 <= input < machine.input_count }

  if inputs.size > 0 {
    stays_broken(machine, inputs[1..])
    inputs_in_table(machine, machine.step(start, inputs[0]), inputs[1..])
  }
}
