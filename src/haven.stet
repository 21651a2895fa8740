// When the quick answer can't get stuck. Only claims and proofs use this module.

import ./machine { Machine, broken }
import ./merging { can_join, can_join_all, no_way_from_broken }

// Some states that a machine can be kept among.
pub spec data Haven { states: List<Int> }

// Every two of them can be merged, and an input that one allows keeps them all there.
pub spec fn Haven.is_in(self, machine: Machine) -> Bool {
  can_join_all(machine, :anywhere, @states) and every a in @states {
    every b in @states {
      every input in 0..machine.input_count {
        machine.step(a, input) == broken or @states.has(machine.step(b, input))
      }
    }
  }
}

// Whether merging two of the states can never be blocked by a third, or leave it stranded.
pub spec fn are_clear_of_traps(machine: Machine, states: [Int]) -> Bool {
  opaque
  any haven: Haven {
    haven.is_in(machine) and every state in states { haven.states.has(state) }
  }
}

pub spec fn allow_the_same_inputs(machine: Machine, states: [Int]) -> Bool {
  every a in states {
    every b in states {
      every input in 0..machine.input_count {
        machine.step(a, input) == broken or machine.step(b, input) != broken
      }
    }
  }
}

pub proof fn clear_in_haven(machine: Machine, haven: Haven, states: [Int]) {
  require haven.is_in(machine), every state in states { haven.states.has(state) }
  claim are_clear_of_traps(machine, states)
}

// If nothing is forbidden, and every two states can be merged, the whole machine is a haven.
pub proof fn clear_if_whole(machine: Machine, states: [Int]) {
  claim if machine.forbids_nothing()
      and (every state in 0..machine.state_count { states.has(state) })
      and machine.has_states(states)
      and can_join_all(machine, :anywhere, states) {
    are_clear_of_traps(machine, states)
  } by {
    clear_in_haven(machine, Haven { states }, states)
  }
}

pub proof fn clear_now(machine: Machine, states: [Int]) {
  claim if are_clear_of_traps(machine, states) {
    can_join_all(machine, :anywhere, states) and allow_the_same_inputs(machine, states)
  }

  prove not can_join(machine, :anywhere, broken, broken) by {
    no_way_from_broken(machine, :anywhere)
  }
}

pub proof fn clear_after(machine: Machine, before: [Int], input: Int, after: [Int]) {
  require machine.takes(before, input, after), not after.has(broken)
  claim if are_clear_of_traps(machine, before) { are_clear_of_traps(machine, after) }
}
