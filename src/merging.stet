// What it means for inputs to merge states. Only claims and proofs use this module.

import ./machine { Machine, broken }

// Any inputs at all, of any length.
pub spec data Sequence { inputs: List<Int> }

// Whether the inputs take two states to the same one, with no forbidden move from either.
pub spec fn joins(machine: Machine, a: Int, b: Int, inputs: [Int]) -> Bool {
  machine.run(a, inputs) != broken and machine.run(a, inputs) == machine.run(b, inputs)
}

pub spec fn can_join(machine: Machine, a: Int, b: Int) -> Bool {
  any sequence: Sequence { joins(machine, a, b, sequence.inputs) }
}

pub proof fn stays_broken(machine: Machine, inputs: [Int]) {
  claim machine.run(broken, inputs) == broken

  if inputs.size > 0 { stays_broken(machine, inputs[1..]) }
}

pub proof fn joined_by(machine: Machine, a: Int, b: Int, sequence: Sequence) {
  require joins(machine, a, b, sequence.inputs)
  claim can_join(machine, a, b) and can_join(machine, b, a)

  prove joins(machine, b, a, sequence.inputs)
}

pub proof fn first_input(machine: Machine, start: Int, first: Int, rest: [Int]) {
  claim machine.run(start, [first] + rest) == machine.run(machine.step(start, first), rest)
}

pub proof fn joined_after(machine: Machine, a: Int, b: Int, input: Int) {
  require can_join(machine, machine.step(a, input), machine.step(b, input))
  claim can_join(machine, a, b) and can_join(machine, b, a)

  prove every rest: Sequence {
    if joins(machine, machine.step(a, input), machine.step(b, input), rest.inputs) {
      can_join(machine, a, b) and can_join(machine, b, a)
    }
  } by {
    first_input(machine, a, input, rest.inputs)
    first_input(machine, b, input, rest.inputs)
    joined_by(machine, a, b, Sequence { inputs: [input] + rest.inputs })
  }
}
