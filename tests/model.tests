// A slow, plain model of SPEC.md and of homes, and machines to try. It calls none of the package's
// code.

import random
import /src/machine { Move }

pub data Sample { rows: List<List<Int>>, forbidden: List<Move> = [], starts: List<Int> }

// Returns where the inputs lead from one state, or none if they make a forbidden move.
pub fn Sample.run(self, start: Int, inputs: [Int]) -> Int? {
  var state = start
  for input in inputs {
    if @forbidden.has(Move { state, input }) { return none }
    state = @rows[state][input]
  }

  state
}

// Returns all the places that the inputs lead from these states, in ascending order.
pub fn Sample.run_all(self, states: [Int], inputs: [Int]) -> List<Int>? {
  var ends = List<Int>()
  for state in states { ends.push(try @run(state, inputs)) }
  up_to(@rows.size).filter(state => ends.has(state))
}

// Returns the fewest inputs that merge these states, wherever that leaves them.
pub fn Sample.fewest_inputs(self, states: [Int]) -> Int? {
  @fewest_inputs_to(states, up_to(@rows.size))
}

// Returns the fewest inputs that leave these states in one and the same home, by visiting every
// set that they can become.
pub fn Sample.fewest_inputs_to(self, states: [Int], homes: [Int]) -> Int? {
  var queue = Deque<(List<Int>, Int)>(), seen = Set<List<Int>>()
  queue.push_back((try @run_all(states, []), 0))
  while queue.pop_front() is some((set, length)) {
    if set.size == 1 and homes.has(set[0]) { return length }
    for input in 0..@rows[0].size {
      if @run_all(set, [input]) is some(next) and seen.add(next) {
        queue.push_back((next, length + 1))
      }
    }
  }

  none
}

pub fn Sample.states_with_way_to(self, homes: [Int]) -> List<Int> {
  up_to(@rows.size).filter(state => @fewest_inputs_to([state], homes) is not none)
}

// Whether safe inputs alone can bring all the states that have a way home to one home.
pub fn Sample.can_reset_safely(self, homes: [Int]) -> Bool {
  states = @states_with_way_to(homes)
  safe = up_to(@rows[0].size)
    .filter(input => states.all(state => @run(state, [input]) is some(next) and states.has(next)))
  rows = @rows.map(row => safe.map(input => row[input]))
  Sample { rows, starts: states }.fewest_inputs_to(states, homes) is not none
}

// Returns the fewest inputs that it takes to repeat one until the starts merge, and then go home.
pub fn Sample.fewest_by_repeating(self, homes: [Int]) -> Int? {
  var lengths = List<Int>()
  for input in 0..@rows[0].size {
    // Once a set has been seen twice, nothing new will follow.
    var states = @run_all(@starts, []), seen = Set<List<Int>>()
    while states is some(set) and seen.add(set) {
      if set.size == 1 and @fewest_inputs_to(set, homes) is some(rest) {
        lengths.push(seen.size - 1 + rest)
      }

      states = @run_all(set, [input])
    }
  }

  lengths.min()
}

pub fn up_to(count: Size) -> List<Int> { List.filled_by(count, n => n) }

// A machine that's small enough for `fewest_inputs`.
pub fn small_sample(seed: u64) -> Sample { random_sample(seed, max_states: 9) }

// Some of this machine's inputs barely merge anything, which makes for long sequences, and its
// starts are unsorted and may repeat.
pub fn random_sample(seed: u64, max_states: Size) -> Sample {
  var rng = random.new(seed)
  size = 1 + rng.below(max_states)
  var rows = List.filled(size, List<Int>()), forbidden = List<Move>()
  forbidden_in_twenty = rng.below(4)
  for input in 0..1 + rng.below(3) {
    var targets = up_to(size)
    rng.shuffle(edit targets)
    for _ in 0..rng.below(size + 1) { targets[rng.below(size)] = rng.below(size) }
    for state, target in targets {
      rows[state].push(target)
      if rng.below(20) < forbidden_in_twenty { forbidden.push(Move { state, input }) }
    }
  }

  Sample { rows, forbidden, starts: List.filled_by(1 + rng.below(3 * size), _ => rng.below(size)) }
}

// Usually one or two homes, but sometimes most of the states. They're unsorted and may repeat.
pub fn Sample.random_homes(self, seed: u64) -> List<Int> {
  var rng = random.new(~seed)
  most = if rng.below(4) == 0 { 2 * @rows.size } else { 2 }
  List.filled_by(1 + rng.below(most), _ => rng.below(@rows.size))
}
