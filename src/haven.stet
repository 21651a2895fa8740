// A haven is a set of states in which the quick answer can't get stuck: merging two of them is
// never blocked by a third, and never strands it. That has nothing to do with homes. Only claims
// and proofs use this module.

import ./machine { Machine, broken }
import ./merging { can_join, can_join_all, no_way_from_broken }

pub spec data Haven { states: List<Int> }

// Every two of its states can be merged, and an input that one allows keeps them all there.
pub spec fn Haven.is_in(self, machine: Machine) -> Bool {
  can_join_all(machine, :anywhere, @states) and every a in @states {
    every b in @states {
      every input in 0..machine.input_count {
        machine.step(a, input) == broken or @states.has(machine.step(b, input))
      }
    }
  }
}

pub spec fn are_in_a_haven(machine: Machine, states: [Int]) -> Bool {
  opaque
  any haven: Haven {
    haven.is_in(machine) and every state in states { haven.states.has(state) }
  }
}

pub spec fn allow_the_same_inputs(machine: Machine, states: [Int]) -> Bool {
  every a in states {
    every b in states {
      every input in 0..machine.input_count {
        machine.step(a, input) == broken or machine.step(b, input) != broken
      }
    }
  }
}

pub proof fn in_this_haven(machine: Machine, haven: Haven, states: [Int]) {
  require haven.is_in(machine), every state in states { haven.states.has(state) }
  claim are_in_a_haven(machine, states)
}

// If nothing is forbidden, and every two states can be merged, the whole machine is a haven.
pub proof fn whole_is_a_haven(machine: Machine, states: [Int]) {
  claim if machine.forbids_nothing()
      and (every state in 0..machine.state_count { states.has(state) })
      and machine.has_states(states)
      and can_join_all(machine, :anywhere, states) {
    are_in_a_haven(machine, states)
  }
}

pub proof fn can_merge_in_haven(machine: Machine, states: [Int]) {
  claim if are_in_a_haven(machine, states) {
    can_join_all(machine, :anywhere, states) and allow_the_same_inputs(machine, states)
  }

  prove not can_join(machine, :anywhere, broken, broken) by {
    no_way_from_broken(machine, :anywhere)
  }
}

pub proof fn stays_in_haven(machine: Machine, before: [Int], input: Int, after: [Int]) {
  require machine.takes(before, input, after), not after.has(broken)
  claim if are_in_a_haven(machine, before) { are_in_a_haven(machine, after) }
}
