// Finds the best sequence that repeats one input until the starts merge, and then takes the
// shortest way home. That's how most machines are homed: drive to a stop, and back off.

part proofs/repeating

import ./finding { is_at_most }
import ./goal { Goal }
import ./machine {
  Input, Machine, State, broken, have_same_states, image, in_two_parts, is_state_set,
}
import ./merging { Sequence, joined_after, resets }
import ./pairs { Pairs, is_question }

// Giving an input `count` times leaves every start in `state`.
data Stop { input: Input, count: Size, state: State }

// Where each state is after an input is given `count` times, or none if that's forbidden.
data Jump { count: Size, targets: List<State?> }

// It ends where the pairs' goal says. If any state will do, there's no way home to add.
pub fn repeating_answer(machine: Machine, pairs: Pairs, starts: [State]) -> List<Input>? {
  proved require is_question(machine, pairs, starts) and starts.size > 1
  claim matches_repeating(machine, pairs.goal, starts, result?.size)
  claim if result is some(inputs) { resets(machine, pairs.goal, starts, inputs) }
  claim if result is some(inputs) and pairs.goal is :anywhere {
    merges_by_repeating(machine, starts, inputs, inputs.size)
  }

  var best: Stop? = none, fewest: Int? = none
  for input in 0..machine.input_count {
    // None of the inputs so far does better than `best`, which takes `fewest` in all.
    invariant every done in 0..input { matches_input(machine, pairs, starts, done, fewest) }
    invariant fewest == length_through(pairs, best)
    invariant if best is some(stop) { stop.is_reached_from(machine, starts) and fewest is not none }

    found = stop_of(machine, starts, input)
    proof first_stop_is_best(machine, pairs, starts, input, found)
    stop = found else continue
    length = stop.count + (pairs.distance_home(stop.state) else continue)
    if fewest is some(most) and length >= most { continue }
    (best, fewest) = (stop, length)
  }

  proof matches_every_input(machine, pairs, starts, fewest)
  stop = try best
  first = List.filled(stop.count, stop.input)
  rest = pairs.way_home(machine, stop.state) else never
  prove every start in starts {
    machine.run(start, first + rest) == machine.run(stop.state, rest)
  } by {
    as_repeated(machine, start, first, stop.input)
    in_two_parts(machine, start, first, rest)
  }

  first + rest
}

// Finds how few times an input has to be given to merge the starts, with no forbidden move. It's a
// binary search, since following every start one step at a time would cost as much as a plan does.
fn stop_of(machine: Machine, starts: [State], input: Input) -> Stop? {
  proved require is_state_set(machine, starts) and starts.size > 1
  claim is_first_stop(machine, starts, input, result)

  jumps = jumps_of(machine, input)
  var states = copy starts, count = 0
  proof merge_early_or_never(machine, starts, input, 2 * jumps[jumps.size - 1].count)
  for level, jump in reverse jumps {
    // They're still apart, and if they ever merge, they do within the jumps that are left.
    spec reach = if level == 0 { 1 } else { 2 * jumps[level - 1].count }

    invariant 0 <= count and count + reach <= 2 * machine.state_count
    invariant are_after(machine, starts, input, count, states) and machine.has_states(states)
    invariant are_apart(machine, starts, input, count)
    invariant merge_by_or_never(machine, starts, input, count + reach)

    after = jump.image(states)
    proof after_jump(machine, starts, input, count, states, jump.count)
    proof apart_or_merged(machine, starts, input, count + jump.count)
    if after is some(ends) and ends.any(state => state != ends[0]) {
      states = ends
      count += jump.count
    }
  }

  // That's as far as they go while they're apart, so the next input merges them or none does.
  proof after_jump(machine, starts, input, count, states, 1)
  proof merged_only_later(machine, starts, input, count)
  last = try image(machine, states, input)
  prove if last.size > 1 { last[0] != last[1] }
  [state] = last else return none
  Stop { input, count: count + 1, state }
}

// Makes the jumps of 1, 2, 4 and so on, up to the number of states. By then every state is going
// round a cycle, so no more will merge.
fn jumps_of(machine: Machine, input: Input) -> List<Jump> {
  proved require machine.state_count > 0
  claim result.size > 0 and are_doubling(machine, input, result)
  claim result[result.size - 1].count <= machine.state_count < 2 * result[result.size - 1].count

  var jumps = List<Jump>()
  var jump = Jump { count: 1, targets: machine.states().map(state => machine.next(state, input)) }
  while 2 * jump.count <= machine.state_count {
    decreases machine.state_count - jump.count
    invariant are_doubling(machine, input, jumps) and jump.is_of(machine, input)
    invariant jump.count == if jumps.size == 0 { 1 } else { 2 * jumps[jumps.size - 1].count }

    proof twice_as_far(machine, input, jump.count)
    doubled = Jump {
      count: 2 * jump.count,
      targets: jump.targets.map(target => jump.targets[try target]),
    }

    jumps.push(replace(edit jump, doubled))
  }

  jumps.push(jump)
  jumps
}

// Returns where each of the states lands, or none if the jump is forbidden in any.
fn Jump.image(self, states: [State]) -> List<State>? {
  proved require every state in states { 0 <= state < @targets.size }
  claim (result is none) == any state in states { @targets[state] is none }
  claim if result is some(after) {
    after.size == states.size and every at, state in states { @targets[state] == after[at] }
  }

  var after = List<State>()
  after.reserve(states.size)
  for state in states { after.push(try @targets[state]) }
  after
}

// Whether the first `count` inputs are all the same one, and merge the states.
pub spec fn merges_by_repeating(
  machine: Machine,
  states: [Int],
  inputs: [Int],
  count: Int,
) -> Bool {
  0 <= count <= inputs.size
    and (every at in 0..count { inputs[at] == inputs[0] })
    and resets(machine, :anywhere, states, inputs[..count])
}

// Whether a plan of this length, or having none, is no worse than any reset that first merges the
// states by repeating one input.
pub spec fn matches_repeating(machine: Machine, goal: Goal, states: [Int], length: Int?) -> Bool {
  opaque
  every sequence: Sequence {
    every count in 0..=sequence.inputs.size {
      if merges_by_repeating(machine, states, sequence.inputs, count)
          and resets(machine, goal, states, sequence.inputs) {
        length is some(found) and found <= sequence.inputs.size
      }
    }
  }
}
