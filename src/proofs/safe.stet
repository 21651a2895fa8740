// Why the quick answer can't get stuck in a machine that has only the safe inputs.

part of safe

// Whether `part` makes just the moves of the machine's safe inputs.
spec fn is_safe_part(machine: Machine, goal: Goal, part: Machine) -> Bool {
  part.state_count == machine.state_count
    and part.input_count == machine.input_count
    and every state in 0..machine.state_count {
      every input in 0..machine.input_count {
        part.step(state, input)
          == if is_safe(machine, goal, input) { machine.step(state, input) } else { broken }
      }
    }
}

proof fn keeps_way_home(machine: Machine, goal: Goal, part: Machine, start: Int, inputs: [Int]) {
  require is_safe_part(machine, goal, part)
  claim if has_way_home(machine, goal, start) and part.run(start, inputs) != broken {
    has_way_home(machine, goal, part.run(start, inputs))
  }

  if inputs.size > 0 {
    stays_broken(part, inputs[1..])
    keeps_way_home(machine, goal, part, part.step(start, inputs[0]), inputs[1..])
  }
}

proof fn same_in_part(machine: Machine, goal: Goal, part: Machine, start: Int, inputs: [Int]) {
  require is_safe_part(machine, goal, part), every input in inputs { is_safe(machine, goal, input) }
  claim part.run(start, inputs) == machine.run(start, inputs)

  if inputs.size > 0 {
    same_in_part(machine, goal, part, part.step(start, inputs[0]), inputs[1..])
  }
}

proof fn joined_in_part(machine: Machine, goal: Goal, part: Machine, states: [Int]) {
  require is_safe_part(machine, goal, part)
  require machine.has_states(states), have_ways_home(machine, goal, states)
  claim if can_reset_safely(machine, goal) { can_join_all(part, :anywhere, states) }

  prove every sequence: Sequence {
    if resets_safely(machine, goal, sequence.inputs) { can_join_all(part, :anywhere, states) }
  } by {
    prove every state in states {
      part.run(state, sequence.inputs) == machine.run(state, sequence.inputs)
    } by {
      same_in_part(machine, goal, part, state, sequence.inputs)
    }
  }
}

// The states that have a way home are a haven.
proof fn in_haven_if_safe(machine: Machine, goal: Goal, part: Machine, starts: [Int]) {
  require is_safe_part(machine, goal, part), machine.has_states(starts)
  claim if can_reset_safely(machine, goal) and have_ways_home(machine, goal, starts) {
    are_in_a_haven(part, starts)
  }

  if can_reset_safely(machine, goal) and have_ways_home(machine, goal, starts) {
    states = range_list(0, machine.state_count).filter(state => has_way_home(machine, goal, state))
    prove every state in 0..machine.state_count {
      states.has(state) == has_way_home(machine, goal, state)
    }

    no_way_from_broken(machine, goal)
    joined_in_part(machine, goal, part, states)
    in_this_haven(part, Haven { states }, starts)
  }
}

pub proof fn reset_if_safe(machine: Machine, goal: Goal, states: [Int]) {
  require machine.has_states(states)
  claim if can_reset_safely(machine, goal) and have_ways_home(machine, goal, states) {
    can_reset(machine, goal, states)
  }
}
