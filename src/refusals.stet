// Checks the starts, the homes and the room that a caller gives.

part of resetword

fn check_starts(machine: Machine, starts: [State]) fails StartsError {
  claim succeeds == are_accepted(machine, starts)
  claim if fails :no_starts { starts.size == 0 }
  claim if fails :unknown_start(start) { is_first_outside(machine, starts, start) }

  if starts.is_empty() { fail :no_starts }
  for start in starts {
    if not machine.has_state(start) { fail :unknown_start(start) }
  }
}

fn check_homes(machine: Machine, homes: [State]) fails HomesError {
  claim succeeds == are_accepted(machine, homes)
  claim if fails :no_homes { homes.size == 0 }
  claim if fails :unknown_home(home) { is_first_outside(machine, homes, home) }

  if homes.is_empty() { fail :no_homes }
  for home in homes {
    if not machine.has_state(home) { fail :unknown_home(home) }
  }
}

fn check_room(room: Int) fails RoomError {
  if room < 0 { fail :negative_room(room) }
}

spec fn are_accepted(machine: Machine, states: [Int]) -> Bool {
  states.size > 0 and machine.has_states(states)
}

spec fn is_first_outside(machine: Machine, states: [Int], state: Int) -> Bool {
  not 0 <= state < machine.state_count
    and any at in 0..states.size { states[at] == state and machine.has_states(states[..at]) }
}
