// Where a sequence may leave the machine.

import ./machine { Machine, State }

// The states in `one_of` are called homes.
pub type Goal = anywhere | one_of(List<State>)

pub fn Goal.is_met_in(self, state: State) -> Bool {
  claim result == @accepts(state)

  match self {
    :anywhere => true
    :one_of(homes) => homes.has(state)
  }
}

pub spec fn Goal.accepts(self, state: Int) -> Bool {
  if self is :one_of(homes) { homes.has(state) } else { true }
}

pub spec fn Goal.accepts_all_of(self, machine: Machine) -> Bool {
  every state in 0..machine.state_count { @accepts(state) }
}
