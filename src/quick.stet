// Builds a quick answer by merging the nearest possibilities, again and again.

import ./haven { allow_the_same_inputs, are_in_a_haven, can_merge_in_haven, stays_in_haven }
import ./machine { Input, Machine, State, broken, image, in_two_parts, is_ascending, is_state_set }
import ./merging { resets }
import ./pairs { Pairs, Partner, is_question, one_nearer, one_state_at_0 }

// A pair's merge can be blocked by a move that's forbidden in some third state. After this many
// blocked pairs in a row the job is left to the search, since trying them all wouldn't be quick.
const max_blocked_pairs = 100

// Some inputs, and the states that the machine could be in after them.
data Stretch { inputs: List<Input>, states: List<State> }

spec fn Stretch.leads_from(self, machine: Machine, before: [Int]) -> Bool {
  carries(machine, before, @inputs, @states)
    and machine.has_states(@states)
    and is_ascending(@states)
    and (not are_in_a_haven(machine, before) or are_in_a_haven(machine, @states))
}

// Returns a sequence that merges a set of states, or none if it got stuck, which doesn't mean that
// there's no such sequence. It also gives up as soon as it has `to_beat` inputs.
pub fn quick_answer(
  machine: Machine,
  pairs: Pairs,
  starts: [State],
  to_beat: Size? = none,
) -> List<Input>? {
  proved require is_question(machine, pairs, starts) and pairs.goal is :anywhere
  claim if to_beat is none and are_in_a_haven(machine, starts) { result is not none }
  claim if result is some(inputs) { resets(machine, :anywhere, starts, inputs) }
  claim if starts.size <= 1 { result is some(inputs) and inputs.size == 0 }

  // A length to beat can only withhold the answer, and never changes it.
  claim if starts.size > 1 {
    result == if_under(quick_sequence(machine, pairs, starts), to_beat)
  }

  partners = all_partners(machine, pairs)
  var inputs = List<Input>(), states = copy starts
  for merges in 0..starts.size {
    // The inputs so far take every start to one of the states, and each merge leaves fewer of them.
    invariant carries(machine, starts, inputs, states) and is_state_set(machine, states)
    invariant states.size + merges <= starts.size
    invariant if are_in_a_haven(machine, starts) { are_in_a_haven(machine, states) }
    invariant merges_from(machine, pairs, partners, starts)
      == followed_by(inputs, merges_from(machine, pairs, partners, states))
    invariant if merges == 0 { states == starts } else { if_under(inputs, to_beat) is not none }

    if states.size <= 1 { break }
    merge = try merge_nearest(machine, pairs, partners, states)
    proof carried_on(machine, starts, inputs, states, merge.inputs, merge.states)
    inputs.extend(merge.inputs)
    states = merge.states
    if to_beat is some(length) and inputs.size >= length { return none }
  }

  inputs
}

fn all_partners(machine: Machine, pairs: Pairs) -> List<List<Partner>> {
  proved require pairs.are_for(machine, :anywhere)
  claim lists_partners(machine, pairs, result)

  List.filled_by(machine.state_count, state => pairs.partners(state))
}

spec fn lists_partners(machine: Machine, pairs: Pairs, partners: [List<Partner>]) -> Bool {
  partners.size == machine.state_count
    and every state, listed in partners { pairs.are_partners(state, listed) }
}

// The quick answer with no length to beat. Claims use it to compare calls that have different ones.
pub spec fn quick_sequence(machine: Machine, pairs: Pairs, starts: [Int]) -> List<Int>? {
  opaque

  require is_question(machine, pairs, starts) and pairs.goal is :anywhere

  merges_from(machine, pairs, all_partners(machine, pairs), starts)
}

spec fn merges_from(
  machine: Machine,
  pairs: Pairs,
  partners: [List<Partner>],
  states: [Int],
) -> List<Int>? {
  require is_question(machine, pairs, states) and pairs.goal is :anywhere
  require lists_partners(machine, pairs, partners)
  decreases states.size

  if states.size <= 1 { return [] }
  merge = try merge_nearest(machine, pairs, partners, states)
  followed_by(merge.inputs, merges_from(machine, pairs, partners, merge.states))
}

spec fn followed_by(first: [Int], rest: List<Int>?) -> List<Int>? { first + try rest }

pub spec fn if_under(inputs: List<Int>?, to_beat: Int?) -> List<Int>? {
  if inputs is some(found) and to_beat is some(length) and found.size >= length {
    none
  } else {
    inputs
  }
}

// Leaves fewer of the states, in as few inputs as it can. `partners` has a list for every state.
fn merge_nearest(
  machine: Machine,
  pairs: Pairs,
  partners: [List<Partner>],
  states: [State],
) -> Stretch? {
  proved require is_question(machine, pairs, states) and pairs.goal is :anywhere
  proved require states.size > 1 and lists_partners(machine, pairs, partners)
  claim if are_in_a_haven(machine, states) { result is not none }
  claim if result is some(merge) {
    merge.leads_from(machine, states) and merge.states.size < states.size
  }

  // It never gives up, or does worse, where an allowed input would leave fewer possibilities.
  claim every input in 0..machine.input_count {
    if image(machine, states, input) is some(after) and after.size < states.size {
      result is some(merge) and merge.inputs.size == 1 and merge.states.size <= after.size
    }
  }

  // Trying the inputs themselves is cheap, and no number of blocked pairs can get in its way.
  if merge_at_once(machine, states) is some(merge) { return merge }

  proof can_merge_in_haven(machine, states)
  var is_possible = List.filled(machine.state_count, false), blocked = 0
  for state in states { is_possible[state] = true }
  prove every state in 0..machine.state_count { is_possible[state] == states.has(state) }

  // This goes through the states' partners side by side, one distance at a time. So it never sees a
  // pair of states that are both impossible, of which there can be millions.
  var passed = List.filled(states.size, 0), distance: u32 = 1
  loop {
    decreases u32.max_value() - distance
    invariant every at, a in states { 0 <= passed[at] <= partners[a].size }

    // In a haven, the first pair that's tried is merged.
    invariant if are_in_a_haven(machine, states) {
      has_none_of(states, partners[states[1]][..passed[1]])
    }

    var farther: u32? = none
    for at, a in states {
      invariant if farther is none and at > 1 { passed[1] == partners[states[1]].size }

      while passed[at] < partners[a].size {
        decreases partners[a].size - passed[at]

        partner = partners[a][passed[at]]
        if partner.distance > distance {
          farther = min(partner.distance, farther else partner.distance)
          break
        }

        passed[at] += 1
        if not is_possible[partner.state] { continue }
        if merge_pair(machine, pairs, states, a, partner.state) is some(merge) { return merge }
        blocked += 1
        if blocked >= max_blocked_pairs { return none }
      }
    }

    distance = try farther
  }
}

spec fn has_none_of(states: [Int], partners: [Partner]) -> Bool {
  every partner in partners { not states.has(partner.state) }
}

// Finds the allowed input that leaves the fewest states, if any leaves fewer than there are now.
fn merge_at_once(machine: Machine, states: [State]) -> Stretch? {
  claim if result is some(merge) {
    merge.leads_from(machine, states) and merge.states.size < states.size and merge.inputs.size == 1
  }

  claim every input in 0..machine.input_count {
    if image(machine, states, input) is some(after) {
      (result?.states.size else states.size) <= after.size
    }
  }

  var best: Stretch? = none
  for input in 0..machine.input_count {
    after = image(machine, states, input) else continue
    if after.size < (best?.states.size else states.size) {
      best = Stretch { inputs: [input], states: after }
    }
  }

  best
}

// Merges two of the states in the fewest inputs, using only those that all the states allow.
fn merge_pair(machine: Machine, pairs: Pairs, states: [State], a: State, b: State) -> Stretch? {
  proved require is_question(machine, pairs, states) and pairs.goal is :anywhere
  proved require states.has(a) and states.has(b) and a != b
  claim if are_in_a_haven(machine, states) { result is not none }
  claim if result is some(merge) {
    merge.leads_from(machine, states) and merge.states.size < states.size
  }

  var merge = Stretch { inputs: [], states }, pair = (a, b)
  for remaining in reverse 0..try pairs.distance(a, b) {
    // The pair gets one nearer each time, and when it meets there's one possibility fewer.
    invariant merge.leads_from(machine, states)
    invariant pairs.have(pair.0, pair.1) and pairs.at(pair.0, pair.1) == remaining
    invariant merge.states.has(pair.0) and merge.states.has(pair.1)
    invariant merge.states.size + Int(pair.0 == pair.1) <= states.size

    spec before = merge
    proof can_merge_in_haven(machine, merge.states)
    proof one_nearer(machine, pairs, pair.0, pair.1)
    input = try input_toward(machine, pairs, merge.states, pair, remaining)
    pair = try next_pair(machine, pair, input)
    merge.states = try image(machine, merge.states, input)
    merge.inputs.push(input)
    proof stays_in_haven(machine, before.states, input, merge.states)
    proof carried_on(machine, states, before.inputs, before.states, [input], merge.states)
  }

  proof one_state_at_0(machine, pairs, pair.0, pair.1)
  merge
}

// Finds an input that all the states allow, and that leaves the pair at this distance.
fn input_toward(
  machine: Machine,
  pairs: Pairs,
  states: [State],
  pair: (State, State),
  distance: Int,
) -> Input? {
  proved require pairs.are_for(machine, :anywhere) and machine.has_states(states)
  claim if result is some(input) {
    pairs.leave_at(machine, pair.0, pair.1, input, distance)
      and every state in states { machine.step(state, input) != broken }
  }

  claim if result is none and states.has(pair.0) and allow_the_same_inputs(machine, states) {
    every input in 0..machine.input_count {
      not pairs.leave_at(machine, pair.0, pair.1, input, distance)
    }
  }

  for input in 0..machine.input_count {
    (a, b) = next_pair(machine, pair, input) else continue
    if pairs.distance(a, b) != distance { continue }
    if states.all(state => machine.next(state, input) is not none) { return input }
  }

  none
}

fn next_pair(machine: Machine, pair: (State, State), input: Input) -> (State, State)? {
  (try machine.next(pair.0, input), try machine.next(pair.1, input))
}

// Whether the inputs take each of the states in `before` to one that's in `after`.
spec fn carries(machine: Machine, before: [Int], inputs: [Int], after: [Int]) -> Bool {
  every state in before { after.has(machine.run(state, inputs)) }
}

proof fn carried_on(
  machine: Machine,
  starts: [Int],
  first: [Int],
  middle: [Int],
  second: [Int],
  ends: [Int],
) {
  require carries(machine, starts, first, middle), carries(machine, middle, second, ends)
  claim carries(machine, starts, first + second, ends)

  prove every start in starts { ends.has(machine.run(start, first + second)) } by {
    in_two_parts(machine, start, first, second)
  }
}
