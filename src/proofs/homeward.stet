// Why a sequence that ends in a home is never worse than going home by hand.

part of homeward

// A sequence that ends in a home also ends somewhere, so a finished search has ruled it out too.
proof fn bounds_every_goal(machine: Machine, goal: Goal, starts: [Int], anywhere: Finding) {
  require anywhere.is_true_of(machine, :anywhere, starts), machine.has_states(starts)
  claim if goal.accepts_all_of(machine) { anywhere.is_true_of(machine, goal, starts) }
  claim if anywhere.is_finished {
    match anywhere.inputs {
      some(inputs) => needs(machine, goal, starts, inputs.size)
      none => not can_reset(machine, goal, starts)
    }
  }

  if anywhere.inputs is some(inputs) {
    prove every start in starts { broken <= machine.run(start, inputs) < machine.state_count } by {
      stays_in_table(machine, start, inputs)
    }
  }
}

// A reset and a way home from its end are together a reset that ends in a home.
proof fn by_hand_works(machine: Machine, goal: Goal, starts: [Int], first: [Int], rest: [Int]) {
  require starts.size > 0, resets(machine, :anywhere, starts, first)
  require leads_home(machine, goal, machine.run(starts[0], first), rest)
  claim resets(machine, goal, starts, first + rest)

  prove every start in starts {
    machine.run(start, first + rest) == machine.run(machine.run(starts[0], first), rest)
  } by {
    in_two_parts(machine, start, first, rest)
  }
}

proof fn repeating_by_hand(
  machine: Machine,
  goal: Goal,
  starts: [Int],
  first: List<Int>?,
  best: List<Int>?,
) {
  require starts.size > 0, matches_repeating(machine, goal, starts, best?.size)
  claim if first is some(inputs) and merges_by_repeating(machine, starts, inputs, inputs.size) {
    matches_by_hand(machine, goal, starts[0], first, best)
  }

  if first is some(inputs) and merges_by_repeating(machine, starts, inputs, inputs.size) {
    end = machine.run(starts[0], inputs)
    prove every rest: Sequence {
      if leads_home(machine, goal, end, rest.inputs) {
        best is some(found) and found.size <= inputs.size + rest.inputs.size
      }
    } by {
      whole = Sequence { inputs: inputs + rest.inputs }
      by_hand_works(machine, goal, starts, inputs, rest.inputs)
      prove merges_by_repeating(machine, starts, whole.inputs, inputs.size)
    }
  }
}

// If every state has a way home, the same inputs are safe as without homes.
proof fn safe_anywhere(machine: Machine, goal: Goal) {
  claim if has_no_dead_ends(machine, goal) and can_reset_safely(machine, goal) {
    can_reset_safely(machine, :anywhere)
  }
}

// If inputs take all the states to one end, and that has a way home, so do any two of them.
pub proof fn joined_by_hand(machine: Machine, goal: Goal, states: [Int], first: [Int], end: Int) {
  require every state in states { machine.run(state, first) == end }
  claim if has_way_home(machine, goal, end) { can_join_all(machine, goal, states) }

  prove every rest: Sequence {
    if leads_home(machine, goal, end, rest.inputs) { can_join_all(machine, goal, states) }
  } by {
    whole = Sequence { inputs: first + rest.inputs }
    prove every state in states {
      machine.run(state, whole.inputs) == machine.run(end, rest.inputs)
    } by {
      in_two_parts(machine, state, first, rest.inputs)
    }
  }
}

// If every state is a home, any merge ends in one.
pub proof fn joined_in_a_home(machine: Machine, goal: Goal) {
  require goal.accepts_all_of(machine)
  claim every a in 0..machine.state_count {
    every b in 0..machine.state_count {
      if can_join(machine, :anywhere, a, b) { can_join(machine, goal, a, b) }
    }
  }

  prove every a in 0..machine.state_count {
    every sequence: Sequence {
      broken <= machine.run(a, sequence.inputs) < machine.state_count
    }
  } by {
    stays_in_table(machine, a, sequence.inputs)
  }
}
