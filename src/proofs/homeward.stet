// Why a sequence that ends in a home is never worse than going home by hand.

part of homeward

// A sequence that ends in a home also ends somewhere, so a finished search has ruled it out too.
proof fn bounds_every_goal(machine: Machine, goal: Goal, starts: [Int], anywhere: Finding) {
  require anywhere.is_true_of(machine, :anywhere, starts), machine.has_states(starts)
  claim if goal.accepts_all_of(machine) { anywhere.is_true_of(machine, goal, starts) }
  claim if anywhere.is_finished {
    match anywhere.inputs {
      some(inputs) => needs(machine, goal, starts, inputs.size)
      none => not can_reset(machine, goal, starts)
    }
  }

  if anywhere.inputs is some(inputs) {
    prove every start in starts { broken <= machine.run(start, inputs) < machine.state_count } by {
      stays_in_table(machine, start, inputs)
    }
  }
}

// A reset and a way home from its end are together a reset that ends in a home.
proof fn by_hand_works(machine: Machine, goal: Goal, starts: [Int], first: [Int], rest: [Int]) {
  require starts.size > 0, resets(machine, :anywhere, starts, first)
  require joins(machine, goal, machine.run(starts[0], first), machine.run(starts[0], first), rest)
  claim resets(machine, goal, starts, first + rest)

  prove every start in starts {
    machine.run(start, first + rest) == machine.run(machine.run(starts[0], first), rest)
  } by {
    in_two_parts(machine, start, first, rest)
  }
}

proof fn unbeaten_by_hand(
  machine: Machine,
  goal: Goal,
  starts: [Int],
  first: List<Int>?,
  finding: Finding,
) {
  require starts.size > 0, finding.is_true_of(machine, goal, starts)
  require works_if_any(machine, :anywhere, starts, first)
  claim if finding.is_finished {
    matches_by_hand(machine, goal, starts[0], first, finding.inputs)
  }

  if finding.is_finished and first is some(inputs) {
    end = machine.run(starts[0], inputs)
    prove every rest: Sequence {
      if joins(machine, goal, end, end, rest.inputs) {
        finding.inputs is some(found) and found.size <= inputs.size + rest.inputs.size
      }
    } by {
      by_hand_works(machine, goal, starts, inputs, rest.inputs)
    }
  }
}

proof fn repeating_by_hand(
  machine: Machine,
  goal: Goal,
  starts: [Int],
  first: List<Int>?,
  best: List<Int>?,
) {
  require starts.size > 0, matches_repeating(machine, goal, starts, best?.size)
  claim if first is some(inputs) and merges_by_repeating(machine, starts, inputs, inputs.size) {
    matches_by_hand(machine, goal, starts[0], first, best)
  }

  if first is some(inputs) and merges_by_repeating(machine, starts, inputs, inputs.size) {
    end = machine.run(starts[0], inputs)
    prove every rest: Sequence {
      if joins(machine, goal, end, end, rest.inputs) {
        best is some(found) and found.size <= inputs.size + rest.inputs.size
      }
    } by {
      whole = Sequence { inputs: inputs + rest.inputs }
      by_hand_works(machine, goal, starts, inputs, rest.inputs)
      prove merges_by_repeating(machine, starts, whole.inputs, inputs.size)
    }
  }
}
