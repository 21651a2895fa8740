// A machine's table of moves, and how a set of possible states follows an input.

// A row of the table, counted from 0.
pub type State = Int

// A column of the table, counted from 0.
pub type Input = Int

// One input, given in one state.
pub data Move { state: State, input: Input }

pub type TableError =
  | no_states
  | uneven_row(State)
  | unknown_target(Move)
  | unknown_forbidden_move(Move)

TableError is Shown {
  fn text(self) -> Text {
    match self {
      :no_states => "the table has no states"
      :uneven_row(state) => "the row of state {state} isn't as long as the row of state 0"
      :unknown_target(move) => "input {move.input} takes state {move.state} out of the table"
      :unknown_forbidden_move(move) =>
        "input {move.input} is forbidden in state {move.state}, but the table has no such move"
    }
  }
}

pub type Machine {
  pub readonly state_count: Size,
  pub readonly input_count: Size,
  targets: List<List<State?>>,
}

// Makes a machine in which an input takes a state to `rows[state][input]`.
pub fn Machine.new(rows: [List<State>], forbidden: [Move] = []) -> Machine fails TableError {
  if rows.is_empty() { fail :no_states }
  input_count = rows[0].size
  for state, row in rows {
    if row.size != input_count { fail :uneven_row(state) }
    if row.find_where(target => not 0 <= target < rows.size) is some(input) {
      fail :unknown_target(Move { state, input })
    }
  }

  var targets = rows.map(row => row.map(target => some(target)))
  for move in forbidden {
    if not (0 <= move.state < rows.size and 0 <= move.input < input_count) {
      fail :unknown_forbidden_move(move)
    }

    targets[move.state][move.input] = none
  }

  Machine { state_count: rows.size, input_count, targets }
}

pub fn Machine.has_state(self, state: State) -> Bool { 0 <= state < @state_count }

// Lists every state, for a machine that could have started anywhere.
pub fn Machine.states(self) -> List<State> { List.filled_by(@state_count, state => state) }

// Returns where a move leads, or none if it's forbidden or isn't in the table.
pub fn Machine.next(self, state: State, input: Input) -> State? {
  row = try @targets.get(state)
  try row.get(input)
}

// Returns the states that the machine could be in after an input, in ascending order, or none if
// the input is forbidden in any of the states that it could be in now.
pub fn image(machine: Machine, states: [State], input: Input) -> List<State>? {
  var targets = List<State>()
  targets.reserve(states.size)
  for state in states { targets.push(try machine.next(state, input)) }
  as_set(targets)
}

// Sorts the states and drops repeats, so that equal sets are equal lists.
pub fn as_set(take states: List<State>) -> List<State> {
  states.sort()
  states.dedup()
  states
}
