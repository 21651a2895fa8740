// Resets a large machine with forbidden moves, and follows the plan through the table by hand.

import random
import resetword { Machine, Move, find_reset }
import /samples/machines { random_rows }

const size = 2000

fn main() {
  var rng = random.new(7)
  rows = random_rows(size, 3, edit rng)
  machine = Machine(rows, List.filled_by(size / 10, state => Move { state, input: 2 }))

  :best_found(quick) = find_reset(machine, machine.states(), 0) else panic("no quick answer")
  :best_found(plan) = find_reset(machine, machine.states(), 100_000_000) else panic("no answer")
  if plan.inputs.size >= quick.inputs.size { panic("the search didn't shorten the answer") }

  for start in 0..size {
    var state = start
    for step, input in plan.inputs {
      if input == 2 and state < size / 10 { panic("the plan makes a forbidden move") }
      state = rows[state][input]
      if not plan.possibilities[step + 1].has(state) { panic("a possibility is missing") }
    }

    if state != plan.final_state { panic("a start ends in another state") }
  }
}
