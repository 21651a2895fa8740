// Tests that an input which isn't safe doesn't lose the plan that the safe ones give.

import resetword { Machine, Move, Plan, State, default_effort, find_reset, find_reset_to }
import ./model { Sample, cerny, up_to }

// Gives a machine one more input, which takes every state to 0 but is forbidden in some.
fn with_clear(rows: [List<State>], forbidden_in: [State]) -> Sample {
  Sample {
    rows: rows.map(row => row + [0]),
    forbidden: forbidden_in.map(state => Move { state, input: rows[0].size }),
    starts: up_to(rows.size),
  }
}

// A wheel whose third input takes its first half to 0, and the rest to a bin, which isn't a start.
fn wheel_with_bin(size: Size) -> Sample {
  var rows: List<List<State>> = cerny(size)
  for state in 0..size {
    rows[state].push(if state < size / 2 { 0 } else { size })
  }

  rows.push([size, size, size])
  Sample { rows, starts: up_to(size) }
}

fn plan_for(sample: Sample, effort: Size) -> Plan? {
  outcome = find_reset(Machine(sample.rows, sample.forbidden), sample.starts, effort)
  :shortest(plan) | :best_found(plan) = outcome else return none
  expect sample.run_all(sample.starts, plan.inputs) == [plan.final_state]
  plan
}

fn plan_to(sample: Sample, homes: [State], effort: Size) -> Plan? {
  outcome = find_reset_to(Machine(sample.rows, sample.forbidden), sample.starts, homes, effort)
  :shortest(plan) | :best_found(plan) = outcome else return none
  expect sample.run_all(sample.starts, plan.inputs) == [plan.final_state]
  expect homes.has(plan.final_state)
  plan
}

test "a wheel keeps its plan beside a clear that's forbidden in half of its states" {
  set_time_limit(120s)
  (size, most) = each((50, 4567), (48, 4210), (6, 27))
  sample = with_clear(cerny(size), forbidden_in: up_to(size)[size / 2..])
  expect plan_for(sample, each(0, default_effort)) is some(plan) and plan.inputs.size <= most
}

test "one forbidden move doesn't lose the plan of a wheel that turns both ways" {
  set_time_limit(120s)
  rows: List<List<State>> = up_to(1000).map(n => [(n + 1) % 1000, max(n, 1), (n + 999) % 1000])
  sample = with_clear(rows, forbidden_in: [500])
  expect plan_for(sample, each(0, default_effort)) is some(plan) and plan.inputs.size <= 1997
}

test "a wheel keeps its plan beside an input that can drop a part in a bin" {
  set_time_limit(120s)
  var sample = wheel_with_bin(50)
  if each(false, true) {
    sample.forbidden = up_to(3).map(input => Move { state: 50, input })
  }

  expect plan_to(sample, [1], each(0, default_effort)) is some(plan) and plan.inputs.size <= 4567
}

test "a part that may start in the bin still has no way home" {
  machine = Machine(wheel_with_bin(50).rows)
  expect find_reset_to(machine, machine.states(), [1], each(0, default_effort)) == :no_way_home(50)
}
