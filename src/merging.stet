// What it means for inputs to merge states, or to take them home. Only claims and proofs use this
// module.

import ./goal { Goal }
import ./machine { Machine, broken, first_input, have_same_states, stays_broken }

// Any inputs at all, of any length.
pub spec data Sequence { inputs: List<Int> }

// Whether the inputs take two states to the same one, which the goal accepts, with no forbidden
// move from either.
pub spec fn joins(machine: Machine, goal: Goal, a: Int, b: Int, inputs: [Int]) -> Bool {
  machine.run(a, inputs) != broken
    and machine.run(a, inputs) == machine.run(b, inputs)
    and goal.accepts(machine.run(a, inputs))
}

pub spec fn can_join(machine: Machine, goal: Goal, a: Int, b: Int) -> Bool {
  any sequence: Sequence { joins(machine, goal, a, b, sequence.inputs) }
}

// Whether every two of the states can be joined, though perhaps not all by the same inputs.
pub spec fn can_join_all(machine: Machine, goal: Goal, states: [Int]) -> Bool {
  every a in states {
    every b in states { can_join(machine, goal, a, b) }
  }
}

pub spec fn can_join_in(machine: Machine, goal: Goal, a: Int, b: Int, length: Int) -> Bool {
  any sequence: Sequence {
    sequence.inputs.size == length and joins(machine, goal, a, b, sequence.inputs)
  }
}

// Whether the inputs take all of the states to the same one, which the goal accepts, with no
// forbidden move from any.
pub spec fn resets(machine: Machine, goal: Goal, states: [Int], inputs: [Int]) -> Bool {
  every a in states {
    every b in states { joins(machine, goal, a, b, inputs) }
  }
}

// Whether it takes at least `length` inputs to reset the states, if it can be done at all.
pub spec fn needs(machine: Machine, goal: Goal, states: [Int], length: Int) -> Bool {
  every sequence: Sequence {
    if resets(machine, goal, states, sequence.inputs) { sequence.inputs.size >= length }
  }
}

pub spec fn can_reset(machine: Machine, goal: Goal, states: [Int]) -> Bool {
  any sequence: Sequence { resets(machine, goal, states, sequence.inputs) }
}

// Whether the inputs take a state to one that the goal accepts, with no forbidden move.
pub spec fn leads_home(machine: Machine, goal: Goal, state: Int, inputs: [Int]) -> Bool {
  joins(machine, goal, state, state, inputs)
}

// Whether some inputs lead it home. Without homes, every state in the table has a way.
pub spec fn has_way_home(machine: Machine, goal: Goal, state: Int) -> Bool {
  can_join(machine, goal, state, state)
}

pub spec fn have_ways_home(machine: Machine, goal: Goal, states: [Int]) -> Bool {
  every state in states { has_way_home(machine, goal, state) }
}

pub proof fn joined_by(machine: Machine, goal: Goal, a: Int, b: Int, sequence: Sequence) {
  require joins(machine, goal, a, b, sequence.inputs)
  claim can_join_in(machine, goal, a, b, sequence.inputs.size)
  claim can_join_in(machine, goal, b, a, sequence.inputs.size)
}

pub proof fn joined_after(machine: Machine, goal: Goal, a: Int, b: Int, input: Int, length: Int) {
  require can_join_in(machine, goal, machine.step(a, input), machine.step(b, input), length - 1)
  claim can_join_in(machine, goal, a, b, length) and can_join_in(machine, goal, b, a, length)

  prove every rest: Sequence {
    if rest.inputs.size == length - 1
        and joins(machine, goal, machine.step(a, input), machine.step(b, input), rest.inputs) {
      can_join_in(machine, goal, a, b, length) and can_join_in(machine, goal, b, a, length)
    }
  } by {
    first_input(machine, a, input, rest.inputs)
    first_input(machine, b, input, rest.inputs)
    joined_by(machine, goal, a, b, Sequence { inputs: [input] + rest.inputs })
  }
}

pub proof fn same_resets(machine: Machine, goal: Goal, states: [Int], others: [Int]) {
  require have_same_states(states, others)
  claim every sequence: Sequence {
    resets(machine, goal, states, sequence.inputs) == resets(machine, goal, others, sequence.inputs)
  }
}

pub proof fn no_way_from_broken(machine: Machine, goal: Goal) {
  claim not has_way_home(machine, goal, broken)

  prove every sequence: Sequence { machine.run(broken, sequence.inputs) == broken } by {
    stays_broken(machine, sequence.inputs)
  }
}

pub proof fn anywhere_is_home(machine: Machine) {
  claim every state in 0..machine.state_count { has_way_home(machine, :anywhere, state) }
}
