// Why the binary search finds the first time that repeating an input merges the starts, and why
// stopping there is best.

part of repeating

// A number of inputs, with no upper limit.
spec data Times { count: Int }

spec fn repeated(machine: Machine, state: Int, input: Int, count: Int) -> Int {
  decreases count
  claim if broken <= state < machine.state_count { broken <= result < machine.state_count }
  claim if state == broken { result == broken }

  if count <= 0 {
    state
  } else {
    repeated(machine, machine.step(state, input), input, count - 1)
  }
}

spec fn are_merged(machine: Machine, starts: [Int], input: Int, count: Int) -> Bool {
  count >= 0 and starts.size > 0 and every start in starts {
    repeated(machine, start, input, count) != broken
      and repeated(machine, start, input, count) == repeated(machine, starts[0], input, count)
  }
}

// Whether they haven't merged yet, and no move was forbidden.
spec fn are_apart(machine: Machine, starts: [Int], input: Int, count: Int) -> Bool {
  not are_merged(machine, starts, input, count)
    and every start in starts { repeated(machine, start, input, count) != broken }
}

spec fn merge_by_or_never(machine: Machine, starts: [Int], input: Int, count: Int) -> Bool {
  every times: Times {
    if are_merged(machine, starts, input, times.count) {
      are_merged(machine, starts, input, min(times.count, count))
    }
  }
}

spec fn are_after(machine: Machine, starts: [Int], input: Int, count: Int, states: [Int]) -> Bool {
  states.size == starts.size
    and every at, start in starts { states[at] == repeated(machine, start, input, count) }
}

spec fn Jump.is_of(self, machine: Machine, input: Int) -> Bool {
  @count > 0 and @targets.size == machine.state_count and every state, target in @targets {
    target != broken and (target else broken) == repeated(machine, state, input, @count)
  }
}

spec fn are_doubling(machine: Machine, input: Int, jumps: [Jump]) -> Bool {
  every level, jump in jumps {
    jump.is_of(machine, input)
      and jump.count == if level == 0 { 1 } else { 2 * jumps[level - 1].count }
  }
}

spec fn Stop.is_reached_from(self, machine: Machine, starts: [Int]) -> Bool {
  0 <= @state < machine.state_count
    and @count <= 2 * machine.state_count
    and every start in starts { repeated(machine, start, @input, @count) == @state }
}

spec fn is_first_stop(machine: Machine, starts: [Int], input: Int, found: Stop?) -> Bool {
  (if found is some(stop) {
    stop.input == input and stop.is_reached_from(machine, starts)
  } else {
    true
  })
    and every times: Times {
      if are_merged(machine, starts, input, times.count) {
        found is some(stop) and stop.count <= times.count
      }
    }
}

// Whether `length` is no worse than merging the starts by this input, and going home from there.
spec fn matches_input(
  machine: Machine,
  pairs: Pairs,
  starts: [Int],
  input: Int,
  length: Int?,
) -> Bool {
  every times: Times {
    if are_merged(machine, starts, input, times.count) {
      end = repeated(machine, starts[0], input, times.count)
      is_at_most(length, pairs.length_home(times.count, end))
    }
  }
}

spec fn length_through(pairs: Pairs, found: Stop?) -> Int? {
  stop = try found
  pairs.length_home(stop.count, stop.state)
}

proof fn adds_up(machine: Machine, state: Int, input: Int, first: Int, second: Int) {
  require first >= 0, second >= 0
  decreases first
  claim repeated(machine, state, input, first + second)
    == repeated(machine, repeated(machine, state, input, first), input, second)

  if first > 0 {
    adds_up(machine, machine.step(state, input), input, first - 1, second)
  }
}

proof fn as_repeated(machine: Machine, state: Int, inputs: [Int], input: Int) {
  require every each in inputs { each == input }
  claim machine.run(state, inputs) == repeated(machine, state, input, inputs.size)

  if inputs.size > 0 {
    as_repeated(machine, machine.step(state, input), inputs[1..], input)
  }
}

proof fn twice_as_far(machine: Machine, input: Int, count: Int) {
  require count >= 0
  claim every state in 0..machine.state_count {
    repeated(machine, state, input, 2 * count)
      == repeated(machine, repeated(machine, state, input, count), input, count)
  } by {
    adds_up(machine, state, input, count, count)
  }
}

proof fn after_jump(
  machine: Machine,
  starts: [Int],
  input: Int,
  count: Int,
  states: [Int],
  more: Int,
) {
  require count >= 0, more >= 0, are_after(machine, starts, input, count, states)
  claim every at, start in starts {
    repeated(machine, start, input, count + more) == repeated(machine, states[at], input, more)
  } by {
    adds_up(machine, start, input, count, more)
  }
}

// A forbidden move is never undone, and nor is a merge.
proof fn carries_on(machine: Machine, starts: [Int], input: Int, early: Int, late: Int) {
  require 0 <= early <= late, starts.size > 0
  claim if are_merged(machine, starts, input, late) {
    are_apart(machine, starts, input, early) or are_merged(machine, starts, input, early)
  }

  claim if are_merged(machine, starts, input, early) { not are_apart(machine, starts, input, late) }

  prove every start in starts {
    repeated(machine, start, input, late)
      == repeated(machine, repeated(machine, start, input, early), input, late - early)
  } by {
    adds_up(machine, start, input, early, late - early)
  }
}

proof fn apart_or_merged(machine: Machine, starts: [Int], input: Int, count: Int) {
  require count >= 0, starts.size > 0
  claim are_apart(machine, starts, input, count) or merge_by_or_never(machine, starts, input, count)

  prove every times: Times {
    if times.count >= count and are_merged(machine, starts, input, times.count) {
      are_apart(machine, starts, input, count) or are_merged(machine, starts, input, count)
    }
  } by {
    carries_on(machine, starts, input, count, times.count)
  }
}

proof fn merged_only_later(machine: Machine, starts: [Int], input: Int, count: Int) {
  require starts.size > 0, are_apart(machine, starts, input, count)
  claim every times: Times {
    if are_merged(machine, starts, input, times.count) { times.count > count }
  } by {
    if times.count <= count { carries_on(machine, starts, input, times.count, count) }
  }
}

spec fn comes_round(machine: Machine, state: Int, input: Int, times: Times) -> Bool {
  times.count > 0 and repeated(machine, state, input, times.count) == state
}

// A state can't make more moves than there are states without coming to one twice.
proof fn in_a_cycle(machine: Machine, start: Int, input: Int, count: Int) {
  require 0 <= start < machine.state_count, count >= machine.state_count
  require repeated(machine, start, input, count) != broken
  claim any times: Times {
    comes_round(machine, repeated(machine, start, input, count), input, times)
  }

  end = repeated(machine, start, input, count)
  steps = range_list(0, count + 1)
  prove every step in 0..=count {
    end == repeated(machine, repeated(machine, start, input, step), input, count - step)
  }

  if steps.all_distinct(step => repeated(machine, start, input, step)) {
    pigeonhole_in_range(
      steps,
      step => repeated(machine, start, input, step),
      0,
      machine.state_count,
    )
  }

  prove every late in 0..=count {
    every early in 0..late {
      if repeated(machine, start, input, early) == repeated(machine, start, input, late) {
        any times: Times { comes_round(machine, end, input, times) }
      }
    }
  } by {
    adds_up(machine, start, input, count, late - early)
    adds_up(machine, start, input, late, count - early)
  }
}

// Two states in cycles can't merge, since each would then come round to be the other.
proof fn cycles_never_merge(machine: Machine, a: Int, b: Int, input: Int, p: Times, q: Times) {
  require comes_round(machine, a, input, p), comes_round(machine, b, input, q)
  require repeated(machine, a, input, 1) == repeated(machine, b, input, 1)
  claim a == b

  adds_up(machine, a, input, p.count, q.count)
  adds_up(machine, a, input, q.count, p.count)
}

proof fn merged_already(machine: Machine, starts: [Int], input: Int, early: Int, late: Int) {
  require machine.has_states(starts), machine.state_count <= early <= late
  require are_merged(machine, starts, input, late)
  decreases late
  claim are_merged(machine, starts, input, early)

  if late > early {
    carries_on(machine, starts, input, late - 1, late)
    first = repeated(machine, starts[0], input, late - 1)
    in_a_cycle(machine, starts[0], input, late - 1)
    adds_up(machine, starts[0], input, late - 1, 1)
    prove every start in starts { repeated(machine, start, input, late - 1) == first } by {
      other = repeated(machine, start, input, late - 1)
      in_a_cycle(machine, start, input, late - 1)
      prove every p: Times {
        every q: Times {
          if comes_round(machine, first, input, p) and comes_round(machine, other, input, q) {
            first == other
          }
        }
      } by {
        cycles_never_merge(machine, first, other, input, p, q)
      }
    }

    merged_already(machine, starts, input, early, late - 1)
  }
}

proof fn merge_early_or_never(machine: Machine, starts: [Int], input: Int, count: Int) {
  require machine.has_states(starts), count >= machine.state_count
  claim merge_by_or_never(machine, starts, input, count)

  prove every times: Times {
    if times.count >= count and are_merged(machine, starts, input, times.count) {
      are_merged(machine, starts, input, count)
    }
  } by {
    merged_already(machine, starts, input, count, times.count)
  }
}

// To go on repeating the input is just one of the ways home.
proof fn no_nearer_home(machine: Machine, pairs: Pairs, state: Int, input: Int, count: Int) {
  require pairs.are_for(machine, pairs.goal), count >= 0
  decreases count

  spec end = repeated(machine, state, input, count)
  claim is_at_most(pairs.length_home(0, state), pairs.length_home(count, end))

  if count > 0 {
    next = machine.step(state, input)
    no_nearer_home(machine, pairs, next, input, count - 1)
    if pairs.length_home(1, next) is some(length) {
      joined_after(machine, pairs.goal, state, state, input, length)
    }
  }
}

proof fn first_stop_is_best(
  machine: Machine,
  pairs: Pairs,
  starts: [Int],
  input: Int,
  found: Stop?,
) {
  require pairs.are_for(machine, pairs.goal), is_first_stop(machine, starts, input, found)
  claim matches_input(machine, pairs, starts, input, length_through(pairs, found))

  if found is some(stop) {
    prove every times: Times {
      if are_merged(machine, starts, input, times.count) {
        end = repeated(machine, starts[0], input, times.count)
        is_at_most(length_through(pairs, found), pairs.length_home(times.count, end))
      }
    } by {
      adds_up(machine, starts[0], input, stop.count, times.count - stop.count)
      no_nearer_home(machine, pairs, stop.state, input, times.count - stop.count)
    }
  }
}

proof fn matches_every_input(machine: Machine, pairs: Pairs, starts: [Int], length: Int?) {
  require pairs.are_for(machine, pairs.goal), machine.has_states(starts)
  require starts.size > 1, starts[0] != starts[1]
  require every input in 0..machine.input_count {
    matches_input(machine, pairs, starts, input, length)
  }

  claim matches_repeating(machine, pairs.goal, starts, length)

  prove every sequence: Sequence {
    every count in 0..=sequence.inputs.size {
      if merges_by_repeating(machine, starts, sequence.inputs, count)
          and resets(machine, pairs.goal, starts, sequence.inputs) {
        length is some(found) and found <= sequence.inputs.size
      }
    }
  } by {
    prove count > 0
    input = sequence.inputs[0]
    first = sequence.inputs[..count]
    rest = Sequence { inputs: sequence.inputs[count..] }
    times = Times { count }
    prove every start in starts {
      machine.run(start, first) == repeated(machine, start, input, count)
    } by {
      as_repeated(machine, start, first, input)
    }

    prove are_merged(machine, starts, input, times.count)
    in_two_parts(machine, starts[0], first, rest.inputs)
  }
}

pub proof fn same_repeating(
  machine: Machine,
  goal: Goal,
  states: [Int],
  others: [Int],
  length: Int?,
) {
  require have_same_states(states, others), matches_repeating(machine, goal, states, length)
  claim matches_repeating(machine, goal, others, length)
}
