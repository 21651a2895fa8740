// How many inputs a set of states needs, given what the sets before and after it need.

part of search

proof fn reset_before(
  machine: Machine,
  goal: Goal,
  before: [Int],
  input: Int,
  after: [Int],
  rest: [Int],
) {
  require machine.takes(before, input, after), resets(machine, goal, after, rest)
  claim resets(machine, goal, before, [input] + rest)
}

// One input brings a set at most one step nearer to being reset.
proof fn needs_after(
  machine: Machine,
  goal: Goal,
  before: [Int],
  input: Int,
  after: [Int],
  length: Int,
) {
  require machine.takes(before, input, after), needs(machine, goal, before, length + 1)
  claim needs(machine, goal, after, length)

  prove every rest: Sequence {
    if resets(machine, goal, after, rest.inputs) { rest.inputs.size >= length }
  } by {
    whole = Sequence { inputs: [input] + rest.inputs }
    reset_before(machine, goal, before, input, after, rest.inputs)
    prove resets(machine, goal, before, whole.inputs)
  }
}

// Whether every reset of the states that begins with `first` takes at least `length` inputs.
spec fn needs_through(
  machine: Machine,
  goal: Goal,
  states: [Int],
  first: Int,
  length: Int,
) -> Bool {
  every sequence: Sequence {
    if sequence.inputs.size > 0
        and sequence.inputs[0] == first
        and resets(machine, goal, states, sequence.inputs) {
      sequence.inputs.size >= length
    }
  }
}

proof fn no_way_through(machine: Machine, goal: Goal, states: [Int], input: Int, length: Int) {
  require any state in states { machine.step(state, input) == broken }
  claim needs_through(machine, goal, states, input, length)

  prove every whole: Sequence {
    if whole.inputs.size > 0 and whole.inputs[0] == input {
      not resets(machine, goal, states, whole.inputs)
    }
  } by {
    stays_broken(machine, whole.inputs[1..])
  }
}

// Whether there are two different states, or just one that the goal doesn't accept.
spec fn has_way_to_go(goal: Goal, states: [Int]) -> Bool {
  if states.size == 1 {
    not goal.accepts(states[0])
  } else {
    states.size > 1 and states[0] != states[1]
  }
}

// A reset of such states has to begin with one of the machine's inputs.
proof fn needs_by_first_input(machine: Machine, goal: Goal, states: [Int], length: Int) {
  require has_way_to_go(goal, states)
  require every input in 0..machine.input_count {
    needs_through(machine, goal, states, input, length)
  }

  claim needs(machine, goal, states, length)

  prove every whole: Sequence {
    if resets(machine, goal, states, whole.inputs) { whole.inputs.size >= length }
  } by {
    stays_broken(machine, whole.inputs[1..])
    prove needs_through(machine, goal, states, whole.inputs[0], length)
  }
}
