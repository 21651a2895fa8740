// Asks for a plan whose possibilities would take 6 GB, with a room that it doesn't fit.

import resetword { Machine, find_reset_to_within, find_reset_within }
import unix
import /samples/machines { wheel }

const size = 1400
const length = 7_923_382
const max_bytes = 500_000_000

fn main() {
  machine = Machine(wheel(size))
  if find_reset_within(machine, machine.states(), room: 100) != :none_found_to_fit(length) {
    panic("another answer without homes")
  }

  if find_reset_to_within(machine, machine.states(), [1], room: 100) != :none_found_to_fit(length) {
    panic("another answer with a home")
  }

  :ok(_, _, peak) = Process.resource_usage() else panic("the memory is unknown")
  if peak >= max_bytes { panic("it took {peak} bytes") }
}
