// Times the package on easy and hard machines, first with no search and then with the default one.

import random
import resetword { Machine, Move, Outcome, State, default_effort, find_reset, find_reset_to }
import /samples/machines { random_rows, slider, wheel }

fn drawn(size: Size, input_count: Size) -> List<List<State>> {
  var rng = random.new(1)
  random_rows(size, input_count, edit rng)
}

// A random machine in which one state in ten forbids its last input.
fn partly_forbidden(size: Size) -> Machine {
  Machine(drawn(size, 3), List.filled_by(size / 10, state => Move { state, input: 2 }))
}

fn summary(outcome: Outcome) -> Text {
  match outcome {
    :shortest(plan) => "{plan.inputs.size} inputs, shortest"
    :best_found(plan) => "{plan.inputs.size} inputs"
    :never_merge(a, b) => "{a} and {b} never merge"
    :impossible => "impossible"
    :undecided => "undecided"
  }
}

fn timed(machine: Machine, effort: Size) -> Text {
  start = Clock.monotonic()
  outcome = find_reset(machine, machine.states(), effort)
  "{summary(outcome)} ({(Clock.monotonic() - start).ms()} ms)"
}

fn report(kind: Str, machine: Machine) {
  name = "{kind} {machine.state_count} x {machine.input_count}"
  Console.print(name.pad_end(24) + timed(machine, 0).pad_end(30) + timed(machine, default_effort))
}

fn timed_to(machine: Machine, home: State, effort: Size) -> Text {
  start = Clock.monotonic()
  found = match find_reset_to(machine, machine.states(), [home], effort) {
    :shortest(plan) => summary(:shortest(plan))
    :best_found(plan) => summary(:best_found(plan))
    else => "no plan"
  }

  "{found} ({(Clock.monotonic() - start).ms()} ms)"
}

fn report_to(kind: Str, machine: Machine, home: State) {
  name = "{kind} {machine.state_count} to {home}"
  quick = timed_to(machine, home, 0)
  Console.print(name.pad_end(24) + quick.pad_end(30) + timed_to(machine, home, default_effort))
}

fn main() {
  for size in [50, 100, 150, 200, 1000, 10_000] { report("random", Machine(drawn(size, 2))) }
  report("random", Machine(drawn(300, 20)))
  for size in [50, 1000] { report("forbidden", partly_forbidden(size)) }
  for size in [20, 30, 300] { report("wheel", Machine(wheel(size))) }
  report("slider", Machine(slider(3000)))

  for size in [100, 1000, 10_000] {
    // Some states of a random machine can't be reached, but the end of a long walk can.
    rows = drawn(size, 2)
    var home = 0
    for step in 0..100 { home = rows[home][step % 2] }
    report_to("random", Machine(rows), home)
  }

  report_to("wheel", Machine(wheel(30)), 0)
  report_to("slider", Machine(slider(3000)), 1500)
}
