// Rules that compare two calls. Nothing imports this file, but `stet prove` proves it.

import ./resetword {
  Machine, Move, State, find_reset, find_reset_to, find_reset_to_within, find_reset_within,
}
import ./src/machine as machines { as_set, have_same_states, same_set }

// If an effort of 0 gives a plan, so does every other, and it's no longer.
pub proof fn no_longer_than_at_effort_0(machine: Machine, starts: [State], effort: Size) {
  claim if find_reset(machine, starts, 0) returns :shortest(quick) | :best_found(quick) {
    if find_reset(machine, starts, effort) returns outcome {
      outcome is :shortest(plan) | :best_found(plan) and plan.inputs.size <= quick.inputs.size
    }
  }
}

// The order of the starts doesn't matter, and nor do repeats.
pub proof fn starts_are_a_set(machine: Machine, starts: [State], mixed: [State], effort: Size) {
  require have_same_states(starts, mixed)
  claim if find_reset(machine, starts, effort) returns outcome {
    if find_reset(machine, mixed, effort) returns other { outcome == other }
  }

  same_set(as_set(starts), as_set(mixed))
}

// The same goes for the forbidden moves.
pub proof fn forbidden_moves_are_a_set(rows: [List<State>], forbidden: [Move], mixed: [Move]) {
  require (every move in forbidden { mixed.has(move) }), every move in mixed { forbidden.has(move) }
  claim if Machine(rows, forbidden) returns machine { Machine(rows, mixed) == machine }
}

// A belt that's ordered to the length that was given is long enough.
pub proof fn the_length_given_is_enough(
  machine: Machine,
  starts: [State],
  room: Int,
  effort: Size,
) {
  claim if find_reset_within(machine, starts, room, effort) returns first
      and first is :no_sequence_fits(length) | :none_found_to_fit(length) {
    if find_reset_within(machine, starts, length, effort) returns again {
      again is :as_usual(:shortest(plan) | :best_found(plan)) and plan.inputs.size == length
    }
  }
}

// The rest are about homes.

// If an effort of 0 gives a plan, so does every other, and it's no longer.
pub proof fn no_longer_home_than_at_effort_0(
  machine: Machine,
  starts: [State],
  homes: [State],
  effort: Size,
) {
  claim if find_reset_to(machine, starts, homes, 0) returns :shortest(quick) | :best_found(quick) {
    if find_reset_to(machine, starts, homes, effort) returns outcome {
      outcome is :shortest(plan) | :best_found(plan) and plan.inputs.size <= quick.inputs.size
    }
  }
}

// The order of the starts and of the homes doesn't matter, and nor do repeats.
pub proof fn homes_are_a_set(
  machine: Machine,
  starts: [State],
  mixed_starts: [State],
  homes: [State],
  mixed_homes: [State],
  effort: Size,
) {
  require have_same_states(starts, mixed_starts), have_same_states(homes, mixed_homes)
  claim if find_reset_to(machine, starts, homes, effort) returns outcome {
    if find_reset_to(machine, mixed_starts, mixed_homes, effort) returns other { outcome == other }
  }

  same_set(as_set(starts), as_set(mixed_starts))
  same_set(as_set(homes), as_set(mixed_homes))
}

// A belt that's ordered to the length that was given is long enough.
pub proof fn the_length_given_is_enough_with_homes(
  machine: Machine,
  starts: [State],
  homes: [State],
  room: Int,
  effort: Size,
) {
  claim if find_reset_to_within(machine, starts, homes, room, effort) returns first
      and first is :no_sequence_fits(length) | :none_found_to_fit(length) {
    if find_reset_to_within(machine, starts, homes, length, effort) returns again {
      again is :as_usual(:shortest(plan) | :best_found(plan)) and plan.inputs.size == length
    }
  }
}
