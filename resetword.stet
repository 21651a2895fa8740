// Finds an input sequence that brings a machine to one known state from wherever it started,
// without ever looking at it. Such a sequence is also called a reset word or a synchronizing word.
//
// This file has the types that callers use, and then the four functions, each with its claims:
// `find_reset`, `find_reset_to` for homes, and their `_within` forms for a room. The work begins in
// src/drafts.stet.

pub module

part src/drafts, src/printing, src/promises, src/proofs/promises, src/refusals

must only panic explicitly
must terminate

import ./src/anywhere { length_at_effort_0, misses_no_easy_plan, reset_anywhere }
import ./src/finding { Finding, improves_on, works_if_any }
import ./src/goal { Goal }
import ./src/haven { whole_is_a_haven }
import ./src/homeward {
  home_length_at_effort_0, is_no_worse_than_by_hand, joined_by_hand, joined_in_a_home, lead_home,
  matches_by_hand,
}
import ./src/machine as machines { as_set, have_same_states, is_state_set }
import ./src/merging {
  anywhere_is_home, can_join, can_join_all, can_reset, has_way_home, have_ways_home, needs,
  same_resets,
}
import ./src/pairs { Pairs, too_large }
import ./src/plan as plans { ends_in_goal, follow, for_same_starts }
import ./src/repeating { matches_repeating, same_repeating }
import ./src/safe { can_reset_safely, reset_if_safe }

pub type State = machines.State
pub type Input = machines.Input
pub type Move = machines.Move
pub type Machine = machines.Machine
pub type TableError = machines.TableError
pub type Plan = plans.Plan

pub type Outcome =
  // The search finished, so no sequence is shorter than this.
  | shortest(Plan)
  // This works, but the search ran out of effort, so a shorter one may exist.
  | best_found(Plan)
  // No sequence takes these two starts to one state.
  | never_merge(State, State)
  // Every two starts can be merged, but the search finished, and no sequence merges them all.
  | impossible
  // Every two starts can be merged, but the search ran out of effort before it found a sequence.
  | undecided

// What `find_reset_to` returns. If there's no plan, it's the first of the other cases that applies.
pub type HomeOutcome =
  // The search finished, so no sequence that ends in any of the homes is shorter than this.
  | shortest(Plan)
  // This ends in a home, but the search ran out of effort, so a shorter one may exist.
  | best_found(Plan)
  // No sequence takes these two starts to one state.
  | never_merge(State, State)
  // No sequence takes this start to a home. It's the lowest such start.
  | no_way_home(State)
  // These two starts can be merged, and each can reach a home, but never the same one together.
  | never_home_together(State, State)
  // Every two starts can end in a home, but the search finished, and no sequence takes them all.
  | impossible
  // Every two starts can end in a home, but the search ran out of effort before it found a
  // sequence.
  | undecided

// The answer to a question with a room. `Answer` is what the same question returns without one.
pub type RoomOutcome<Answer> =
  // The very answer that's given without a room. If it has a plan, that fits.
  | as_usual(Answer)
  // The search finished, and the shortest sequence has this many inputs, which is too many.
  | no_sequence_fits(Size)
  // The best sequence that was found has this many inputs, which is too many. But the search ran
  // out of effort, so one that fits may exist.
  | none_found_to_fit(Size)

pub type StartsError = no_starts | unknown_start(State)
pub type HomesError = no_homes | unknown_home(State)
pub type RoomError = | negative_room(Int)

// Enough for a search of about a second, or up to ten on a machine of many thousands of states.
pub const default_effort = 1_000_000_000

// Finds inputs that take the machine from any of the starts to one state, with no forbidden move.
// `effort` limits the search for a shorter sequence, in units of about one table lookup. It doesn't
// limit the steps before the search, or those after one that doesn't finish.
pub fn find_reset(machine: Machine, starts: [State], effort: Size = default_effort) -> Outcome
    fails StartsError {
  spec has_starts = are_accepted(machine, starts)

  claim terminates
  claim never panics except [too_large]
  claim before too_large(_, _) { machine.state_count > 92_682 }
  claim succeeds == has_starts
  claim if fails :no_starts { starts.size == 0 }
  claim if fails :unknown_start(start) { is_first_outside(machine, starts, start) }

  // A sequence ends in one state with no forbidden move, and its possibilities are exact.
  claim if succeeds and result is :shortest(plan) | :best_found(plan) {
    plan.works(machine, starts) and plan.shows_possibilities(machine, starts)
  }

  // A pair is returned exactly when two starts can never be merged, and it's such a pair.
  claim if succeeds {
    if result is :never_merge(a, b) {
      starts.has(a) and starts.has(b) and not can_join(machine, :anywhere, a, b)
    } else {
      can_join_all(machine, :anywhere, starts)
    }
  }

  // Nothing beats a sequence that's called shortest, and what's called impossible is.
  claim if succeeds and result is :shortest(plan) {
    needs(machine, :anywhere, starts, plan.inputs.size)
  }

  claim if succeeds and result is :impossible | :never_merge(_, _) {
    not can_reset(machine, :anywhere, starts)
  }

  // If nothing is forbidden and every state is a start, it's a plan or a pair, at any effort.
  claim if succeeds
      and machine.forbids_nothing()
      and every state in 0..machine.state_count { starts.has(state) } {
    result is :shortest(_) | :best_found(_) | :never_merge(_, _)
  }

  // If safe inputs alone can reset the whole machine, no other input can lose the plan.
  claim if succeeds and can_reset_safely(machine, :anywhere) {
    result is :shortest(_) | :best_found(_)
  }

  // It's never longer than repeating one input until the starts merge.
  claim if succeeds {
    matches_repeating(machine, :anywhere, starts, result.length())
  }

  // No unfinished search gives a longer plan than an effort of 0 does.
  claim if succeeds and result is not :never_merge(_, _) {
    baseline = length_at_effort_0(machine, Pairs.of(machine), as_set(starts))
    improves_on(result.length(), result is :shortest(_) | :impossible, baseline, effort)
  }

  // Only the set of starts matters.
  claim if succeeds {
    set = as_set(starts)
    result == outcome_from(machine, set, draft_for(machine, set, effort))
  }

  check_starts(machine, starts)
  states = as_set(starts)
  outcome = outcome_from(machine, states, draft_for(machine, states, effort))
  proof whole_is_a_haven(machine, states)
  proof anywhere_is_home(machine)
  proof reset_if_safe(machine, :anywhere, states)
  proof same_resets(machine, :anywhere, states, starts)

  outcome
}

// Like `find_reset`, but the one state that the machine ends in has to be one of the homes.
// `effort` is spent up to twice: on the plan without homes, and then on one that ends in a home.
pub fn find_reset_to(
  machine: Machine,
  starts: [State],
  homes: [State],
  effort: Size = default_effort,
) -> HomeOutcome fails StartsError | HomesError {
  spec goal = Goal.one_of(as_set(homes))
  spec has_starts = are_accepted(machine, starts)
  spec has_homes = are_accepted(machine, homes)

  claim terminates
  claim never panics except [too_large]
  claim before too_large(_, _) { machine.state_count > 92_681 }
  claim succeeds == (has_starts and has_homes)
  claim if fails :no_starts { starts.size == 0 }
  claim if fails :unknown_start(start) { is_first_outside(machine, starts, start) }
  claim if fails :no_homes { has_starts and homes.size == 0 }
  claim if fails :unknown_home(home) { has_starts and is_first_outside(machine, homes, home) }

  // A sequence ends in one home with no forbidden move, and its possibilities are exact.
  claim if succeeds and result is :shortest(plan) | :best_found(plan) {
    homes.has(plan.final_state)
      and plan.works(machine, starts)
      and plan.shows_possibilities(machine, starts)
  }

  // What's blamed has that fault, and there's no fault that should have come before it.
  claim if succeeds { result.names_first_fault(machine, goal, starts) }

  // Nothing beats a sequence that's called shortest, and no way home is ever denied.
  claim if succeeds and result is :shortest(plan) { needs(machine, goal, starts, plan.inputs.size) }
  claim if succeeds and result is not :shortest(_) | :best_found(_) | :undecided {
    not can_reset(machine, goal, starts)
  }

  // At any effort, a single start gets its shortest way home.
  claim if succeeds and every start in starts { start == starts[0] } {
    result is :shortest(_) | :no_way_home(_)
  }

  // If safe inputs alone can reset all the states that have a way home, any of those get a plan.
  claim if succeeds and can_reset_safely(machine, goal) and have_ways_home(machine, goal, starts) {
    result is :shortest(_) | :best_found(_)
  }

  // It's never worse than taking the plan without homes, and going home from its end by hand.
  claim if succeeds
      and find_reset(machine, starts, effort) returns :shortest(first) | :best_found(first) {
    is_no_worse_than_by_hand(machine, goal, first.inputs.size, first.final_state, result.length())
  }

  // If every state is a home, it's the answer without homes.
  claim if succeeds
      and goal.accepts_all_of(machine)
      and find_reset(machine, starts, effort) returns without_homes {
    result.is_same_as(without_homes)
  }

  // It's never longer than repeating one input until the starts merge, and then going home.
  claim if succeeds { matches_repeating(machine, goal, starts, result.length()) }

  // No unfinished search gives a longer plan than an effort of 0 does.
  claim if succeeds and not result.is_fault() {
    baseline =
      home_length_at_effort_0(machine, Pairs.of(machine), Pairs.of(machine, goal), as_set(starts))
    improves_on(result.length(), result is :shortest(_) | :impossible, baseline, effort)
  }

  // Only the sets of starts and homes matter.
  claim if succeeds {
    set = as_set(starts)
    result == home_outcome_from(machine, set, home_draft_for(machine, set, as_set(homes), effort))
  }

  check_starts(machine, starts)
  check_homes(machine, homes)

  states = as_set(starts)
  draft = home_draft_for(machine, states, as_set(homes), effort)
  spec drafted = draft
  outcome = home_outcome_from(machine, states, draft)
  proof reset_if_safe(machine, goal, states)
  prove if drafted is :searched(finding) { outcome.length() == finding.inputs?.size }
  proof same_fault(outcome, machine, goal, states, starts)
  proof what_faults_rule_out(outcome, machine, goal, states)
  proof one_start(outcome, machine, goal, states, starts)
  proof same_resets(machine, goal, states, starts)
  proof same_repeating(machine, goal, states, starts, outcome.length())
  proof if outcome is :shortest(plan) | :best_found(plan) {
    ends_in_goal(plan, machine, goal, states)
    for_same_starts(plan, machine, states, starts)
  }

  outcome
}

// Like `find_reset`, but it never gives a plan that has more than `room` inputs.
pub fn find_reset_within(
  machine: Machine,
  starts: [State],
  room: Int,
  effort: Size = default_effort,
) -> RoomOutcome<Outcome> fails StartsError | RoomError {
  spec has_starts = are_accepted(machine, starts)

  claim terminates
  claim never panics except [too_large]
  claim before too_large(_, _) { machine.state_count > 92_682 }
  claim succeeds == (has_starts and room >= 0)
  claim if fails :no_starts { starts.size == 0 }
  claim if fails :unknown_start(start) { is_first_outside(machine, starts, start) }
  claim if fails :negative_room(named) { has_starts and named == room and room < 0 }

  // Only a plan that's too long is withheld, and then its length is given.
  claim if succeeds and find_reset(machine, starts, effort) returns usual {
    match usual {
      :shortest(plan) if plan.inputs.size > room =>
        result is :no_sequence_fits(needed) and needed == plan.inputs.size
      :best_found(plan) if plan.inputs.size > room =>
        result is :none_found_to_fit(found) and found == plan.inputs.size
      else => result == :as_usual(usual)
    }
  }

  // Possibilities are only worked out for a plan that fits.
  claim before follow(_, _, inputs) { inputs.size <= room }

  // No plan overruns the room, and no sequence that fits is ever denied.
  claim if succeeds and result is :as_usual(:shortest(plan) | :best_found(plan)) {
    plan.inputs.size <= room
  }

  claim if succeeds and result is :no_sequence_fits(needed) {
    needed > room and needs(machine, :anywhere, starts, needed)
  }

  check_starts(machine, starts)
  check_room(room)

  states = as_set(starts)
  draft = draft_for(machine, states, effort)
  draft.overrun(room) else :as_usual(outcome_from(machine, states, draft))
}

// Like `find_reset_to`, but it never gives a plan that has more than `room` inputs.
pub fn find_reset_to_within(
  machine: Machine,
  starts: [State],
  homes: [State],
  room: Int,
  effort: Size = default_effort,
) -> RoomOutcome<HomeOutcome> fails StartsError | HomesError | RoomError {
  spec has_starts = are_accepted(machine, starts)
  spec has_homes = are_accepted(machine, homes)

  claim terminates
  claim never panics except [too_large]
  claim before too_large(_, _) { machine.state_count > 92_681 }
  claim succeeds == (has_starts and has_homes and room >= 0)
  claim if fails :no_starts { starts.size == 0 }
  claim if fails :unknown_start(start) { is_first_outside(machine, starts, start) }
  claim if fails :no_homes { has_starts and homes.size == 0 }
  claim if fails :unknown_home(home) { has_starts and is_first_outside(machine, homes, home) }
  claim if fails :negative_room(named) { has_starts and has_homes and named == room and room < 0 }

  // Only a plan that's too long is withheld, and then its length is given.
  claim if succeeds and find_reset_to(machine, starts, homes, effort) returns usual {
    match usual {
      :shortest(plan) if plan.inputs.size > room =>
        result is :no_sequence_fits(needed) and needed == plan.inputs.size
      :best_found(plan) if plan.inputs.size > room =>
        result is :none_found_to_fit(found) and found == plan.inputs.size
      else => result == :as_usual(usual)
    }
  }

  // Possibilities are only worked out for a plan that fits.
  claim before follow(_, _, inputs) { inputs.size <= room }

  // No plan overruns the room, and no sequence that fits is ever denied.
  claim if succeeds and result is :as_usual(:shortest(plan) | :best_found(plan)) {
    plan.inputs.size <= room
  }

  claim if succeeds and result is :no_sequence_fits(needed) {
    needed > room and needs(machine, Goal.one_of(as_set(homes)), starts, needed)
  }

  check_starts(machine, starts)
  check_homes(machine, homes)
  check_room(room)

  states = as_set(starts)
  draft = home_draft_for(machine, states, as_set(homes), effort)
  draft.overrun(room) else :as_usual(home_outcome_from(machine, states, draft))
}
