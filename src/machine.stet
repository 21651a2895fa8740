// A machine's table of moves, and how a set of possible states follows an input.

part proofs/machine

// A row of the table, counted from 0.
pub type State = Int

// A column of the table, counted from 0.
pub type Input = Int

// One input, given in one state.
pub data Move { state: State, input: Input }

pub type TableError =
  | no_states
  | uneven_row(State)
  | unknown_target(Move)
  | unknown_forbidden_move(Move)

TableError is Shown {
  fn text(self) -> Text {
    match self {
      :no_states => "the table has no states"
      :uneven_row(state) => "the row of state {state} isn't as long as the row of state 0"
      :unknown_target(move) => "input {move.input} takes state {move.state} out of the table"
      :unknown_forbidden_move(move) =>
        "input {move.input} is forbidden in state {move.state}, but the table has no such move"
    }
  }
}

pub type Machine {
  pub readonly state_count: Size,
  pub readonly input_count: Size,
  targets: List<List<State?>>,
}
  claim @targets.size == @state_count
  claim every row in @targets {
    row.size == @input_count and every target in row {
      if target is some(to) { 0 <= to < @state_count }
    }
  }

// Makes a machine in which an input takes a state to `rows[state][input]`.
pub fn Machine.new(rows: [List<State>], forbidden: [Move] = []) -> Machine fails TableError {
  claim terminates
  claim never panics
  claim succeeds == is_table(rows, forbidden)

  // A refusal names something that really is wrong.
  claim if fails :no_states { rows.size == 0 }
  claim if fails :uneven_row(state) { 0 <= state < rows.size and rows[state].size != rows[0].size }
  claim if fails :unknown_target(move) {
    has_entry(rows, move) and not 0 <= rows[move.state][move.input] < rows.size
  }

  claim if fails :unknown_forbidden_move(move) { forbidden.has(move) and not has_entry(rows, move) }

  // The machine makes the table's moves, apart from the forbidden ones.
  claim if succeeds {
    result.state_count == rows.size
      and result.input_count == rows[0].size
      and every state, row in rows {
        every input, target in row {
          result.step(state, input)
            == if forbids(forbidden, state, input) { broken } else { target }
        }
      }
  }

  claim if succeeds { result.forbids_nothing() == (forbidden.size == 0) }

  if rows.is_empty() { fail :no_states }
  input_count = rows[0].size
  for state, row in rows {
    if row.size != input_count { fail :uneven_row(state) }
    if row.find_where(target => not 0 <= target < rows.size) is some(input) {
      fail :unknown_target(Move { state, input })
    }
  }

  var targets = rows.map(row => row.map(target => some(target)))
  for at, move in forbidden {
    invariant targets.size == rows.size and every row in targets { row.size == input_count }
    invariant every state, row in rows {
      every input, target in row {
        targets[state][input]
          == if forbids(forbidden[..at], state, input) { none } else { some(target) }
      }
    }

    if not (0 <= move.state < rows.size and 0 <= move.input < input_count) {
      fail :unknown_forbidden_move(move)
    }

    targets[move.state][move.input] = none
  }

  Machine { state_count: rows.size, input_count, targets }
}

pub fn Machine.has_state(self, state: State) -> Bool { 0 <= state < @state_count }

// Lists every state, for a machine that could have started anywhere.
pub fn Machine.states(self) -> List<State> {
  claim never panics
  claim result == range_list(0, @state_count)

  List.filled_by(@state_count, state => state)
}

// Returns where a move leads, or none if it's forbidden or isn't in the table.
pub fn Machine.next(self, state: State, input: Input) -> State? {
  claim never panics
  claim (result else broken) == @step(state, input) and result != broken

  row = try @targets.get(state)
  try row.get(input)
}

// Returns the states that the machine could be in after an input, in ascending order, or none if
// the input is forbidden in any of the states that it could be in now.
pub fn image(machine: Machine, states: [State], input: Input) -> List<State>? {
  claim (result is none) == any state in states { machine.step(state, input) == broken }
  claim if result is some(after) { is_ascending(after) and after.size <= states.size }
  claim if result is some(after) { machine.takes(states, input, after) }
  claim if result is some(after) and after.size == states.size {
    states.all_distinct(state => machine.step(state, input))
  }

  var targets = List<State>()
  targets.reserve(states.size)
  for state in states { targets.push(try machine.next(state, input)) }
  as_set(targets)
}

// Returns the same machine, but with every move into a state that isn't kept forbidden.
pub fn confined(machine: Machine, is_kept: [Bool]) -> Machine {
  proved require is_kept.size == machine.state_count
  claim result.is_part_of(machine)

  targets = machine.targets.map(row => row.map(target => if target is some(to) and is_kept[to] {
    target
  } else {
    none
  }))

  Machine { state_count: machine.state_count, input_count: machine.input_count, targets }
}

// Returns the same machine, but with every input that isn't kept forbidden everywhere.
pub fn with_only_inputs(machine: Machine, is_kept: [Bool]) -> Machine {
  proved require is_kept.size == machine.input_count
  claim result.state_count == machine.state_count and result.input_count == machine.input_count
  claim every state in 0..machine.state_count {
    every input in 0..machine.input_count {
      result.step(state, input) == if is_kept[input] { machine.step(state, input) } else { broken }
    }
  }

  targets = machine.targets.map(row => {
    List.filled_by(row.size, input => if is_kept[input] { row[input] } else { none })
  })

  Machine { state_count: machine.state_count, input_count: machine.input_count, targets }
}

// Sorts the states and drops repeats, so that equal sets are equal lists.
pub fn as_set(take states: List<State>) -> List<State> {
  claim is_ascending(result) and result.size <= (old states).size
  claim have_same_states(result, old states) and (result.size > 0) == ((old states).size > 0)
  claim if result.size == (old states).size { (old states).all_distinct(state => state) }

  states.sort()
  states.dedup()
  proof pigeonhole(states, state => state, old states)
  states
}

// The package's claims are written in the terms below.

// Where a forbidden move leads, or one that isn't in the table. No move leads out of it.
pub const broken = -1

pub spec fn Machine.step(self, state: Int, input: Int) -> Int {
  claim result == broken
    or (0 <= result < @state_count and 0 <= state < @state_count and 0 <= input < @input_count)

  if not (0 <= state < @targets.size and 0 <= input < @targets[state].size) { return broken }
  @targets[state][input] else broken
}

pub spec fn Machine.has_states(self, states: [Int]) -> Bool {
  every state in states { 0 <= state < @state_count }
}

pub spec fn Machine.forbids_nothing(self) -> Bool {
  every state in 0..@state_count {
    every input in 0..@input_count { @step(state, input) != broken }
  }
}

// Whether it has the other machine's states, and makes no move that the other wouldn't.
pub spec fn Machine.is_part_of(self, whole: Machine) -> Bool {
  @state_count == whole.state_count and every state in 0..@state_count {
    every input in 0..@input_count {
      @step(state, input) == broken or @step(state, input) == whole.step(state, input)
    }
  }
}

pub spec fn Machine.run(self, start: Int, inputs: [Int]) -> Int {
  if inputs.size == 0 { start } else { @run(@step(start, inputs[0]), inputs[1..]) }
}

// Whether `after` has just the states that an input leads to from those in `before`.
pub spec fn Machine.takes(self, before: [Int], input: Int, after: [Int]) -> Bool {
  (every state in before { after.has(@step(state, input)) }) and every target in after {
    any state in before { @step(state, input) == target }
  }
}

pub spec fn is_ascending(states: [Int]) -> Bool {
  every at in 1..states.size { states[at - 1] < states[at] }
}

// Whether it's one or more of the machine's states, in the form that `as_set` gives.
pub spec fn is_state_set(machine: Machine, states: [Int]) -> Bool {
  states.size > 0 and machine.has_states(states) and is_ascending(states)
}

pub spec fn have_same_states(a: [Int], b: [Int]) -> Bool {
  (every state in a { b.has(state) }) and every state in b { a.has(state) }
}

spec fn is_table(rows: [List<Int>], forbidden: [Move]) -> Bool {
  rows.size > 0
    and (every row in rows {
      row.size == rows[0].size and every to in row { 0 <= to < rows.size }
    })
    and every move in forbidden {
      0 <= move.state < rows.size and 0 <= move.input < rows[0].size
    }
}

spec fn has_entry(rows: [List<Int>], move: Move) -> Bool {
  0 <= move.state < rows.size and 0 <= move.input < rows[move.state].size
}

spec fn forbids(forbidden: [Move], state: Int, input: Int) -> Bool {
  any move in forbidden { move.state == state and move.input == input }
}
