// Tests the questions that have a room, as a caller sees them.

import resetword {
  Machine, Move, Plan, RoomError, default_effort, find_reset, find_reset_to, find_reset_to_within,
  find_reset_within,
}
import /samples/machines { belt, slider, two_bins, wheel }
import ./helpers { efforts, machine_of }
import ./model { small_sample }

test "a wheel's plan fits a room that's as long, and no shorter one" {
  machine = Machine(wheel(4))
  for room in [9, 1_000_000, Int.max_value()] {
    expect find_reset_within(machine, machine.states(), room) is :as_usual(:shortest(plan))
      and plan.inputs == [1, 0, 0, 0, 1, 0, 0, 0, 1]
      and plan.final_state == 1
  }

  expect find_reset_within(machine, machine.states(), each(8, 0)) == :no_sequence_fits(9)
}

test "a plan that fits keeps its possibilities, and keeps clear of a forbidden move" {
  machine = Machine(wheel(4), forbidden: [Move { state: 2, input: 1 }])
  expect find_reset_within(machine, [2, 3], room: 3) == :as_usual(:shortest(Plan {
    inputs: [0, 0, 1],
    possibilities: [[2, 3], [0, 3], [0, 1], [1]],
    final_state: 1,
  }))

  expect find_reset_within(machine, [2, 3], room: 2) == :no_sequence_fits(3)
}

test "without homes, a slider goes to a stop and a belt to its scrap bin" {
  expect find_reset_within(Machine(slider(5)), [0, 1, 2, 3, 4], room: 4)
      is :as_usual(:shortest(plan))
    and plan.inputs == [0, 0, 0, 0]
    and plan.final_state == 0
  expect find_reset_within(Machine(belt), [0, 1, 2], room: 5) is :as_usual(:shortest(sweep))
    and sweep.inputs == [0]
    and sweep.final_state == 3
}

test "an unfinished search doesn't say that no sequence fits" {
  // The shortest reset of this machine has 25 inputs.
  machine = Machine(wheel(6))
  :best_found(quick) = find_reset(machine, machine.states(), effort: 0) else panic("no plan")
  expect find_reset_within(machine, machine.states(), room: 25, effort: 0)
    == :none_found_to_fit(quick.inputs.size)
  expect find_reset_within(machine, machine.states(), room: 25) is :as_usual(:shortest(_))
}

test "with no search, a wheel's plan is one input too long for a room that the shortest fits" {
  machine = Machine(wheel(4))
  expect find_reset_within(machine, machine.states(), room: 9, effort: 0) == :none_found_to_fit(10)
}

test "where there's no plan, the room makes no difference" {
  room = each(0, 100)
  expect find_reset_within(Machine([[0], [1]]), [0, 1], room) == :as_usual(:never_merge(0, 1))

  machine = Machine(two_bins)
  expect find_reset_within(machine, [0, 1, 2], room) == :as_usual(:impossible)
  expect find_reset_within(machine, [0, 1, 2], room, effort: 0) == :as_usual(:undecided)
}

test "a negative room is refused, after the starts are checked" {
  machine = Machine(slider(5))
  expect find_reset_within(machine, machine.states(), -1) fails :negative_room(-1)
  expect find_reset_within(Machine([[0], [1]]), [0, 1], -2) fails :negative_room(-2)
  expect find_reset_within(machine, [9], -1) fails :unknown_start(9)
  expect find_reset_within(machine, [], -1) fails :no_starts
  expect "{RoomError.negative_room(-1)}" == "a room of -1 is negative"
}

test "a room only ever withholds a plan that's too long, and says what the model does" {
  for seed in 0..500 {
    sample = small_sample(u64(seed))
    machine = machine_of(sample)
    fewest = sample.fewest_inputs(sample.starts)
    for effort in efforts + [default_effort] {
      usual = find_reset(machine, sample.starts, effort)
      length = if usual is :shortest(plan) | :best_found(plan) { plan.inputs.size } else { 0 }
      for room in 0..=length + 1 {
        match find_reset_within(machine, sample.starts, room, effort) {
          :as_usual(outcome) => expect outcome == usual and length <= room
          :no_sequence_fits(needed) =>
            expect usual is :shortest(_) and needed == fewest and needed > room
          :none_found_to_fit(found) =>
            expect usual is :best_found(_) and found == length and found > room
        }
      }
    }
  }
}

test "a home can make a slider's plan too long" {
  machine = Machine(slider(5))
  expect find_reset_to_within(machine, machine.states(), [3], room: 4) == :no_sequence_fits(5)
  expect find_reset_to_within(machine, machine.states(), [3], room: 5) is :as_usual(:shortest(plan))
    and plan.inputs == [1, 1, 1, 1, 0]
    and plan.final_state == 3
}

test "with no search, a slider's way home has 5 inputs, and fewer aren't ruled out" {
  machine = Machine(slider(5))
  outcome = find_reset_to_within(machine, machine.states(), [3], room: 7, effort: 0)
  expect outcome == :as_usual(find_reset_to(machine, machine.states(), [3], effort: 0))
  expect outcome is :as_usual(:best_found(plan))
    and plan.inputs == [1, 1, 1, 1, 0]
    and plan.final_state == 3
  expect find_reset_to_within(machine, machine.states(), [3], each(0..5), effort: 0)
    == :none_found_to_fit(5)
}

test "a single start needs room for its shortest way home, at any effort" {
  effort = each(0, default_effort)
  expect find_reset_to_within(Machine(slider(5)), [2], [0, 2], room: 0, effort: effort)
    == :as_usual(:shortest(Plan { inputs: [], possibilities: [[2]], final_state: 2 }))
  expect find_reset_to_within(Machine(slider(5)), [4], [0, 2], room: 1, effort: effort)
    == :no_sequence_fits(2)
}

test "a start that's at home fits a room of 0, even if the machine has no inputs" {
  expect find_reset_to_within(Machine([[], []]), [1], [1], room: 0)
    == :as_usual(:shortest(Plan { inputs: [], possibilities: [[1]], final_state: 1 }))
}

test "a short way into the scrap bin doesn't count as fitting" {
  expect find_reset_to_within(Machine(belt), [0, 1, 2], [0], room: 5) == :no_sequence_fits(6)
}

test "where there's no plan that ends in a home, the room makes no difference" {
  room = each(0, 100)
  expect find_reset_to_within(Machine([[0], [1]]), [0, 1], [0], room)
    == :as_usual(:never_merge(0, 1))
  expect find_reset_to_within(Machine(belt), [0, 1, 2, 3], [0], room) == :as_usual(:no_way_home(3))
  expect find_reset_to_within(Machine(belt, [Move { state: 0, input: 2 }]), [0, 1], [0], room)
    == :as_usual(:never_home_together(0, 1))
  expect find_reset_to_within(Machine([[0, 2], [0, 0], [3, 1], [3, 3]]), [0, 1, 2], [0], room)
    == :as_usual(:impossible)
}

test "a negative room is refused, after the starts and the homes are checked" {
  machine = Machine(slider(5))
  expect find_reset_to_within(machine, machine.states(), [3], -1) fails :negative_room(-1)
  expect find_reset_to_within(machine, machine.states(), [7], -1) fails :unknown_home(7)
  expect find_reset_to_within(machine, machine.states(), [], -1) fails :no_homes
  expect find_reset_to_within(machine, [9], [7], -1) fails :unknown_start(9)
}

test "with homes too, a room only withholds a plan that's too long, and says what the model does" {
  for seed in 0..500 {
    sample = small_sample(u64(seed))
    homes = sample.random_homes(u64(seed))
    machine = machine_of(sample)
    fewest = sample.fewest_inputs_to(sample.starts, homes)
    for effort in efforts + [default_effort] {
      usual = find_reset_to(machine, sample.starts, homes, effort)
      length = if usual is :shortest(plan) | :best_found(plan) { plan.inputs.size } else { 0 }
      for room in 0..=length + 1 {
        match find_reset_to_within(machine, sample.starts, homes, room, effort) {
          :as_usual(outcome) => expect outcome == usual and length <= room
          :no_sequence_fits(needed) =>
            expect usual is :shortest(_) and needed == fewest and needed > room
          :none_found_to_fit(found) =>
            expect usual is :best_found(_) and found == length and found > room
        }
      }
    }
  }
}
