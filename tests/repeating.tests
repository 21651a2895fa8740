// Tests that no plan is longer than repeating one input, and then taking the shortest way home.

import resetword { Machine, default_effort, find_reset_to, find_reset_to_within }
import /samples/machines { slider }
import ./helpers { efforts, plan_for }
import ./model { random_sample, up_to }

test "a long slider is driven to the stop by its home, and then backs off" {
  set_time_limit(120s)
  machine = Machine(slider(1200))
  effort = each(0, default_effort)
  expect find_reset_to_within(machine, machine.states(), [1199], room: 1199, effort: effort)
      is :as_usual(:shortest(plan) | :best_found(plan))
    and plan.inputs == List.filled(1199, 1)
  expect find_reset_to(machine, machine.states(), [1190], effort) is :shortest(plan)
      | :best_found(plan)
    and plan.inputs == List.filled(1199, 1) + List.filled(9, 0)
}

test "a short slider is driven to the stop by its home, and that fits a room of its length" {
  machine = Machine(slider(5))
  effort = each(0, default_effort)
  expect find_reset_to(machine, machine.states(), [4], effort) is :shortest(plan)
      | :best_found(plan)
    and plan.inputs == [1, 1, 1, 1]

  outcome = find_reset_to(machine, machine.states(), [3], effort)
  expect outcome is :shortest(plan) | :best_found(plan) and plan.inputs == [1, 1, 1, 1, 0]
  expect find_reset_to_within(machine, machine.states(), [3], each(5, 7), effort)
    == :as_usual(outcome)
}

test "driving to a stop is called shortest if nothing beats it even without homes" {
  // This effort finishes the search without homes, but not the one with them.
  machine = Machine(slider(100))
  expect find_reset_to_within(machine, machine.states(), [99], room: 98, effort: 100_000)
    == :no_sequence_fits(99)
}

test "no plan is longer than repeating one input until the starts merge" {
  for seed in 0..3000 {
    sample = random_sample(u64(seed), max_states: 20)
    most = sample.fewest_by_repeating(up_to(sample.rows.size)) else continue
    for effort in efforts {
      expect plan_for(sample, effort) is some(plan) and plan.inputs.size <= most
    }
  }
}

test "no plan is longer than repeating one input, and then taking the shortest way home" {
  for seed in 0..3000 {
    sample = random_sample(u64(seed), max_states: 20)
    homes = sample.random_homes(u64(seed))
    most = sample.fewest_by_repeating(homes) else continue
    for effort in efforts {
      expect plan_for(sample, effort, homes) is some(plan) and plan.inputs.size <= most
    }
  }
}
