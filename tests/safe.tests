// Tests that an input which isn't safe doesn't lose the plan that the safe ones give.

import random
import resetword {
  Machine, Move, State, default_effort, find_reset, find_reset_to, find_reset_within,
}
import /samples/machines { wheel }
import ./helpers { efforts, machine_of, plan_for }
import ./model { Sample, small_sample, up_to }

// Gives a machine one more input, which takes every state to 0 but is forbidden in some.
fn with_clear(rows: [List<State>], forbidden_in: [State]) -> Sample {
  Sample {
    rows: rows.map(row => row + [0]),
    forbidden: forbidden_in.map(state => Move { state, input: rows[0].size }),
    starts: up_to(rows.size),
  }
}

// A wheel whose third input takes its first half to 0, and the rest to a bin, which isn't a start.
fn wheel_with_bin(size: Size) -> Sample {
  var rows = wheel(size)
  for state in 0..size {
    rows[state].push(if state < size / 2 { 0 } else { size })
  }

  rows.push([size, size, size])
  Sample { rows, starts: up_to(size) }
}

test "a wheel keeps its plan beside a clear that's forbidden in half of its states" {
  set_time_limit(120s)
  (size, most) = each((50, 4567), (48, 4210), (6, 27))
  sample = with_clear(wheel(size), forbidden_in: up_to(size)[size / 2..])
  expect plan_for(sample, each(0, default_effort)) is some(plan) and plan.inputs.size <= most
}

test "the safe inputs' plan is measured against a room, and is followed by the way home" {
  machine = machine_of(with_clear(wheel(6), forbidden_in: [3, 4, 5]))
  expect find_reset_within(machine, machine.states(), room: 26, effort: 0) == :none_found_to_fit(27)
  expect find_reset_within(machine, machine.states(), room: 18) == :no_sequence_fits(19)
  expect find_reset_to(machine, machine.states(), [3], effort: 0) is :best_found(plan)
    and plan.inputs.size == 29
    and plan.final_state == 3
}

test "a state that no start reaches can lose the safe inputs' plan, unless it has no way home" {
  var sample = with_clear(wheel(6), forbidden_in: [3, 4, 5])
  sample.rows.push([6, 6, 6])
  machine = machine_of(sample)
  expect find_reset(machine, sample.starts, effort: 0) == :undecided
  expect find_reset_to(machine, sample.starts, [1], effort: 0) is :best_found(plan)
    and plan.inputs.size == 27
    and plan.final_state == 1
  expect find_reset(machine, sample.starts) is :shortest(searched)
    and searched.inputs.size == 19
    and searched.final_state == 0
}

test "one forbidden move doesn't lose the plan of a wheel that turns both ways" {
  set_time_limit(120s)
  var rows = wheel(1000)
  for state, edit row in rows { row.push((state + 999) % 1000) }
  sample = with_clear(rows, forbidden_in: [500])
  expect plan_for(sample, each(0, default_effort)) is some(plan) and plan.inputs.size <= 1997
}

test "a wheel keeps its plan beside an input that can drop a part in a bin" {
  set_time_limit(120s)
  var sample = wheel_with_bin(50)
  if each(false, true) {
    sample.forbidden = up_to(3).map(input => Move { state: 50, input })
  }

  expect plan_for(sample, each(0, default_effort), homes: [1]) is some(plan)
    and plan.inputs.size <= 4567
}

test "a part that may start in the bin still has no way home" {
  machine = Machine(wheel_with_bin(50).rows)
  expect find_reset_to(machine, machine.states(), [1], each(0, default_effort)) == :no_way_home(50)
}

// A small machine with one or two more inputs, anywhere in its rows. They merge many states, but
// may be forbidden in others, or drop them in a bin. The bin may forbid inputs too.
fn tempting_sample(seed: u64) -> Sample {
  var rng = random.new(~seed), rows = small_sample(seed).rows
  size = rows.size
  has_bin = rng.below(2) == 0
  extra_count = 1 + rng.below(2)
  first_extra = rng.below(rows[0].size + 1)
  var forbidden = List<Move>()
  for input in first_extra..first_extra + extra_count {
    target = rng.below(size)
    for state in 0..size {
      rows[state].insert(input, if has_bin and rng.below(3) == 0 { size } else { target })
      if rng.below(4) == 0 { forbidden.push(Move { state, input }) }
    }
  }

  if has_bin {
    rows.push(List.filled(rows[0].size, size))
    for input in 0..rows[0].size {
      if rng.below(3) == 0 { forbidden.push(Move { state: size, input }) }
    }
  }

  Sample { rows, forbidden, starts: up_to(size).filter(state => state == 0 or rng.below(5) > 0) }
}

test "if safe inputs can reset the machine, any starts get a plan, and effort never lengthens it" {
  for seed in 0..3000 {
    sample = tempting_sample(u64(seed))
    if not sample.can_reset_safely(up_to(sample.rows.size)) { continue }
    lengths = efforts.map(effort => plan_for(sample, effort)?.inputs.size)
    expect lengths[0] is some(most) and lengths.all(length => length is some(n) and n <= most)
  }
}

test "if safe inputs can lead home, starts with a way get a plan that effort never lengthens" {
  for seed in 0..3000 {
    var sample = tempting_sample(u64(seed))
    homes = sample.random_homes(u64(seed))
    with_way = sample.states_with_way_to(homes)
    sample.starts.retain(start => with_way.has(start))
    if sample.starts.is_empty() or not sample.can_reset_safely(homes) { continue }
    lengths = efforts.map(effort => plan_for(sample, effort, homes)?.inputs.size)
    expect lengths[0] is some(most) and lengths.all(length => length is some(n) and n <= most)
  }
}
