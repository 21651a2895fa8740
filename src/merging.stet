// What it means for inputs to merge states. Only claims and proofs use this module.

import ./goal { Goal }
import ./machine { Machine, broken, have_same_states }

// Any inputs at all, of any length.
pub spec data Sequence { inputs: List<Int> }

// Whether the inputs take two states to the same one, which the goal accepts, with no forbidden
// move from either.
pub spec fn joins(machine: Machine, goal: Goal, a: Int, b: Int, inputs: [Int]) -> Bool {
  machine.run(a, inputs) != broken
    and machine.run(a, inputs) == machine.run(b, inputs)
    and goal.accepts(machine.run(a, inputs))
}

pub spec fn can_join(machine: Machine, goal: Goal, a: Int, b: Int) -> Bool {
  any sequence: Sequence { joins(machine, goal, a, b, sequence.inputs) }
}

// Whether every two of the states can be joined, though perhaps not all by the same inputs.
pub spec fn can_join_all(machine: Machine, goal: Goal, states: [Int]) -> Bool {
  every a in states {
    every b in states { can_join(machine, goal, a, b) }
  }
}

pub spec fn can_join_in(machine: Machine, goal: Goal, a: Int, b: Int, length: Int) -> Bool {
  any sequence: Sequence {
    sequence.inputs.size == length and joins(machine, goal, a, b, sequence.inputs)
  }
}

// Whether the inputs take all of the states to the same one, which the goal accepts, with no
// forbidden move from any.
pub spec fn resets(machine: Machine, goal: Goal, states: [Int], inputs: [Int]) -> Bool {
  every a in states {
    every b in states { joins(machine, goal, a, b, inputs) }
  }
}

// Whether it takes at least `length` inputs to reset the states, if it can be done at all.
pub spec fn needs(machine: Machine, goal: Goal, states: [Int], length: Int) -> Bool {
  every sequence: Sequence {
    if resets(machine, goal, states, sequence.inputs) { sequence.inputs.size >= length }
  }
}

pub spec fn can_reset(machine: Machine, goal: Goal, states: [Int]) -> Bool {
  any sequence: Sequence { resets(machine, goal, states, sequence.inputs) }
}

// Some states that a machine can be kept among.
pub spec data Haven { states: List<Int> }

// Every two of them can be merged, and an input that one allows keeps them all there.
pub spec fn Haven.is_in(self, machine: Machine) -> Bool {
  can_join_all(machine, :anywhere, @states) and every a in @states {
    every b in @states {
      every input in 0..machine.input_count {
        machine.step(a, input) == broken or @states.has(machine.step(b, input))
      }
    }
  }
}

// Whether merging two of the states can never be blocked by a third, or leave it stranded.
pub spec fn are_clear_of_traps(machine: Machine, states: [Int]) -> Bool {
  opaque
  any haven: Haven {
    haven.is_in(machine) and every state in states { haven.states.has(state) }
  }
}

pub spec fn allow_the_same_inputs(machine: Machine, states: [Int]) -> Bool {
  every a in states {
    every b in states {
      every input in 0..machine.input_count {
        machine.step(a, input) == broken or machine.step(b, input) != broken
      }
    }
  }
}

// Without homes, every state in the table has one.
pub spec fn has_way_home(machine: Machine, goal: Goal, state: Int) -> Bool {
  can_join(machine, goal, state, state)
}

pub spec fn have_ways_home(machine: Machine, goal: Goal, states: [Int]) -> Bool {
  every state in states { has_way_home(machine, goal, state) }
}

// Whether, in every state that has a way home, the input is allowed and leads to one that has too.
pub spec fn is_safe(machine: Machine, goal: Goal, input: Int) -> Bool {
  every state in 0..machine.state_count {
    if has_way_home(machine, goal, state) {
      has_way_home(machine, goal, machine.step(state, input))
    }
  }
}

// Whether the inputs are all safe, and reset all the states that have a way home.
pub spec fn resets_safely(machine: Machine, goal: Goal, inputs: [Int]) -> Bool {
  (every input in inputs { is_safe(machine, goal, input) }) and every a in 0..machine.state_count {
    every b in 0..machine.state_count {
      if has_way_home(machine, goal, a) and has_way_home(machine, goal, b) {
        joins(machine, goal, a, b, inputs)
      }
    }
  }
}

pub spec fn can_reset_safely(machine: Machine, goal: Goal) -> Bool {
  opaque
  any sequence: Sequence { resets_safely(machine, goal, sequence.inputs) }
}

// Whether the first `count` inputs are all the same one, and merge the states.
pub spec fn merges_by_repeating(
  machine: Machine,
  states: [Int],
  inputs: [Int],
  count: Int,
) -> Bool {
  0 <= count <= inputs.size
    and (every at in 0..count { inputs[at] == inputs[0] })
    and resets(machine, :anywhere, states, inputs[..count])
}

// Whether a plan of this length, or having none, is no worse than any reset that first merges the
// states by repeating one input.
pub spec fn matches_repeating(machine: Machine, goal: Goal, states: [Int], length: Int?) -> Bool {
  opaque
  every sequence: Sequence {
    every count in 0..=sequence.inputs.size {
      if merges_by_repeating(machine, states, sequence.inputs, count)
          and resets(machine, goal, states, sequence.inputs) {
        length is some(found) and found <= sequence.inputs.size
      }
    }
  }
}

pub proof fn stays_broken(machine: Machine, inputs: [Int]) {
  claim machine.run(broken, inputs) == broken

  if inputs.size > 0 { stays_broken(machine, inputs[1..]) }
}

pub proof fn stays_in_table(machine: Machine, start: Int, inputs: [Int]) {
  require broken <= start < machine.state_count
  claim broken <= machine.run(start, inputs) < machine.state_count

  if inputs.size > 0 {
    stays_in_table(machine, machine.step(start, inputs[0]), inputs[1..])
  }
}

pub proof fn joined_by(machine: Machine, goal: Goal, a: Int, b: Int, sequence: Sequence) {
  require joins(machine, goal, a, b, sequence.inputs)
  claim can_join_in(machine, goal, a, b, sequence.inputs.size)
  claim can_join_in(machine, goal, b, a, sequence.inputs.size)
}

// If inputs take all the states to one end, and that has a way home, so do any two of them.
pub proof fn joined_by_hand(machine: Machine, goal: Goal, states: [Int], first: [Int], end: Int) {
  require every state in states { machine.run(state, first) == end }
  claim if can_join(machine, goal, end, end) { can_join_all(machine, goal, states) }

  prove every rest: Sequence {
    if joins(machine, goal, end, end, rest.inputs) { can_join_all(machine, goal, states) }
  } by {
    whole = Sequence { inputs: first + rest.inputs }
    prove every state in states {
      machine.run(state, whole.inputs) == machine.run(end, rest.inputs)
    } by {
      in_two_parts(machine, state, first, rest.inputs)
    }
  }
}

// If every state is a home, any merge ends in one.
pub proof fn joined_in_a_home(machine: Machine, goal: Goal) {
  require goal.accepts_all_of(machine)
  claim every a in 0..machine.state_count {
    every b in 0..machine.state_count {
      if can_join(machine, :anywhere, a, b) { can_join(machine, goal, a, b) }
    }
  }

  prove every a in 0..machine.state_count {
    every sequence: Sequence {
      broken <= machine.run(a, sequence.inputs) < machine.state_count
    }
  } by {
    stays_in_table(machine, a, sequence.inputs)
  }
}

pub proof fn clear_in_haven(machine: Machine, haven: Haven, states: [Int]) {
  require haven.is_in(machine), every state in states { haven.states.has(state) }
  claim are_clear_of_traps(machine, states)
}

// If nothing is forbidden, and every two states can be merged, the whole machine is a haven.
pub proof fn clear_if_whole(machine: Machine, states: [Int]) {
  claim if machine.forbids_nothing()
      and (every state in 0..machine.state_count { states.has(state) })
      and machine.has_states(states)
      and can_join_all(machine, :anywhere, states) {
    are_clear_of_traps(machine, states)
  } by {
    clear_in_haven(machine, Haven { states }, states)
  }
}

pub proof fn clear_now(machine: Machine, states: [Int]) {
  claim if are_clear_of_traps(machine, states) {
    can_join_all(machine, :anywhere, states) and allow_the_same_inputs(machine, states)
  }

  prove not can_join(machine, :anywhere, broken, broken) by {
    no_way_from_broken(machine, :anywhere)
  }
}

pub proof fn clear_after(machine: Machine, before: [Int], input: Int, after: [Int]) {
  require machine.takes(before, input, after), not after.has(broken)
  claim if are_clear_of_traps(machine, before) { are_clear_of_traps(machine, after) }
}

pub proof fn no_way_from_broken(machine: Machine, goal: Goal) {
  claim not has_way_home(machine, goal, broken)

  prove every sequence: Sequence { machine.run(broken, sequence.inputs) == broken } by {
    stays_broken(machine, sequence.inputs)
  }
}

pub proof fn same_resets(machine: Machine, goal: Goal, states: [Int], others: [Int]) {
  require have_same_states(states, others)
  claim every sequence: Sequence {
    resets(machine, goal, states, sequence.inputs) == resets(machine, goal, others, sequence.inputs)
  }
}

pub proof fn same_repeating(
  machine: Machine,
  goal: Goal,
  states: [Int],
  others: [Int],
  length: Int?,
) {
  require have_same_states(states, others), matches_repeating(machine, goal, states, length)
  claim matches_repeating(machine, goal, others, length)
}

pub proof fn anywhere_is_home(machine: Machine) {
  claim every state in 0..machine.state_count { has_way_home(machine, :anywhere, state) }
}

pub proof fn reset_if_safe(machine: Machine, goal: Goal, states: [Int]) {
  require machine.has_states(states)
  claim if can_reset_safely(machine, goal) and have_ways_home(machine, goal, states) {
    can_reset(machine, goal, states)
  }
}

pub spec fn has_no_dead_ends(machine: Machine, goal: Goal) -> Bool {
  every state in 0..machine.state_count { has_way_home(machine, goal, state) }
}

// If every state has a way home, the same inputs are safe as without homes.
pub proof fn safe_anywhere(machine: Machine, goal: Goal) {
  claim if has_no_dead_ends(machine, goal) and can_reset_safely(machine, goal) {
    can_reset_safely(machine, :anywhere)
  }
}

pub proof fn no_dead_ends_if_all_homes(machine: Machine, goal: Goal) {
  claim if goal.accepts_all_of(machine) { has_no_dead_ends(machine, goal) }
}

pub proof fn first_input(machine: Machine, start: Int, first: Int, rest: [Int]) {
  claim machine.run(start, [first] + rest) == machine.run(machine.step(start, first), rest)
}

pub proof fn in_two_parts(machine: Machine, start: Int, first: [Int], second: [Int]) {
  claim machine.run(start, first + second) == machine.run(machine.run(start, first), second)

  if first.size > 0 {
    in_two_parts(machine, machine.step(start, first[0]), first[1..], second)
  }
}

// What's allowed in a part of a machine leads to the same place in all of it.
pub proof fn same_in_whole(part: Machine, whole: Machine, start: Int, inputs: [Int]) {
  require part.is_part_of(whole), part.run(start, inputs) != broken
  claim whole.run(start, inputs) == part.run(start, inputs)

  if inputs.size > 0 {
    stays_broken(part, inputs[1..])
    same_in_whole(part, whole, part.step(start, inputs[0]), inputs[1..])
  }
}

// Whether the inputs take each of the states in `before` to one that's in `after`.
pub spec fn carries(machine: Machine, before: [Int], inputs: [Int], after: [Int]) -> Bool {
  every state in before { after.has(machine.run(state, inputs)) }
}

pub proof fn carried_on(
  machine: Machine,
  starts: [Int],
  first: [Int],
  middle: [Int],
  second: [Int],
  ends: [Int],
) {
  require carries(machine, starts, first, middle), carries(machine, middle, second, ends)
  claim carries(machine, starts, first + second, ends)

  prove every start in starts { ends.has(machine.run(start, first + second)) } by {
    in_two_parts(machine, start, first, second)
  }
}

pub proof fn joined_after(machine: Machine, goal: Goal, a: Int, b: Int, input: Int, length: Int) {
  require can_join_in(machine, goal, machine.step(a, input), machine.step(b, input), length - 1)
  claim can_join_in(machine, goal, a, b, length) and can_join_in(machine, goal, b, a, length)

  prove every rest: Sequence {
    if rest.inputs.size == length - 1
        and joins(machine, goal, machine.step(a, input), machine.step(b, input), rest.inputs) {
      can_join_in(machine, goal, a, b, length) and can_join_in(machine, goal, b, a, length)
    }
  } by {
    first_input(machine, a, input, rest.inputs)
    first_input(machine, b, input, rest.inputs)
    joined_by(machine, goal, a, b, Sequence { inputs: [input] + rest.inputs })
  }
}

pub proof fn reset_before(
  machine: Machine,
  goal: Goal,
  before: [Int],
  input: Int,
  after: [Int],
  rest: [Int],
) {
  require machine.takes(before, input, after), resets(machine, goal, after, rest)
  claim resets(machine, goal, before, [input] + rest)
}

// One input brings a set at most one step nearer to being reset.
pub proof fn needs_after(
  machine: Machine,
  goal: Goal,
  before: [Int],
  input: Int,
  after: [Int],
  length: Int,
) {
  require machine.takes(before, input, after), needs(machine, goal, before, length + 1)
  claim needs(machine, goal, after, length)

  prove every rest: Sequence {
    if resets(machine, goal, after, rest.inputs) { rest.inputs.size >= length }
  } by {
    whole = Sequence { inputs: [input] + rest.inputs }
    reset_before(machine, goal, before, input, after, rest.inputs)
    prove resets(machine, goal, before, whole.inputs)
  }
}

// Whether every reset of the states that begins with `first` takes at least `length` inputs.
pub spec fn needs_through(
  machine: Machine,
  goal: Goal,
  states: [Int],
  first: Int,
  length: Int,
) -> Bool {
  every sequence: Sequence {
    if sequence.inputs.size > 0
        and sequence.inputs[0] == first
        and resets(machine, goal, states, sequence.inputs) {
      sequence.inputs.size >= length
    }
  }
}

pub proof fn needs_before(
  machine: Machine,
  goal: Goal,
  before: [Int],
  input: Int,
  after: [Int],
  length: Int,
) {
  require machine.takes(before, input, after), needs(machine, goal, after, length)
  claim needs_through(machine, goal, before, input, length + 1)
}

pub proof fn no_way_through(machine: Machine, goal: Goal, states: [Int], input: Int, length: Int) {
  require any state in states { machine.step(state, input) == broken }
  claim needs_through(machine, goal, states, input, length)

  prove every whole: Sequence {
    if whole.inputs.size > 0 and whole.inputs[0] == input {
      not resets(machine, goal, states, whole.inputs)
    }
  } by {
    stays_broken(machine, whole.inputs[1..])
  }
}

// Whether there are two different states, or just one that the goal doesn't accept.
pub spec fn has_way_to_go(goal: Goal, states: [Int]) -> Bool {
  if states.size == 1 {
    not goal.accepts(states[0])
  } else {
    states.size > 1 and states[0] != states[1]
  }
}

// A reset of such states has to begin with one of the machine's inputs.
pub proof fn needs_by_first_input(machine: Machine, goal: Goal, states: [Int], length: Int) {
  require has_way_to_go(goal, states)
  require every input in 0..machine.input_count {
    needs_through(machine, goal, states, input, length)
  }

  claim needs(machine, goal, states, length)

  prove every whole: Sequence {
    if resets(machine, goal, states, whole.inputs) { whole.inputs.size >= length }
  } by {
    stays_broken(machine, whole.inputs[1..])
    prove needs_through(machine, goal, states, whole.inputs[0], length)
  }
}
