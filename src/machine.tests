import /samples/machines { slider }

test "a move follows the table unless it's forbidden" {
  machine = Machine([[1, 0], [0, 0]], [Move { state: 1, input: 0 }])
  expect machine.states() == [0, 1] and machine.input_count == 2
  expect machine.next(0, 0) == 1 and machine.next(1, 1) == 0
  expect machine.next(1, 0) is none
}

test "there's no move outside the table" {
  machine = Machine([[1, 0], [0, 0]])
  outside = each(-1, 2, Int.min_value(), Int.max_value())
  expect machine.next(outside, 0) is none and machine.next(0, outside) is none
}

test "a bad table is refused, with the place that's wrong" {
  expect Machine([]) fails :no_states
  expect Machine([[0, 1], [0]]) fails :uneven_row(1)
  expect Machine([[0], [0, 1]]) fails :uneven_row(1)
  expect Machine([[0, 1], [each(-1, 2), 0]]) fails :unknown_target(Move { state: 1, input: 0 })
}

test "a forbidden move has to be in the table" {
  (state, input) = each((-1, 0), (2, 0), (0, -1), (0, 1))
  expect Machine([[1], [0]], [Move { state, input }]) fails :unknown_forbidden_move(_)
}

test "a refusal names the first forbidden move that's outside the table" {
  first = Move { state: 0, input: 3 }
  expect Machine(slider(5), [first, Move { state: 9, input: 0 }]) fails :unknown_forbidden_move(
    Move { state: 0, input: 3 }
  )
  expect "{TableError.unknown_forbidden_move(first)}"
    == "input 3 is forbidden in state 0, but the table has no such move"
}

test "a refusal says what's wrong" {
  move = Move { state: 3, input: 1 }
  expect "{TableError.no_states}" == "the table has no states"
  expect "{TableError.uneven_row(3)}" == "the row of state 3 isn't as long as the row of state 0"
  expect "{TableError.unknown_target(move)}" == "input 1 takes state 3 out of the table"
  expect "{TableError.unknown_forbidden_move(move)}"
    == "input 1 is forbidden in state 3, but the table has no such move"
}

test "a confined machine forbids the moves into the states that it doesn't keep" {
  rows: List<List<Int>> = [[1, 2], [0, 0], [2, 1]]
  expect confined(Machine(rows, [Move { state: 1, input: 0 }]), [true, true, false])
    == Machine(rows, [
      Move { state: 1, input: 0 },
      Move { state: 0, input: 1 },
      Move { state: 2, input: 0 },
    ])
}

test "a set of states follows an input only if all of them may" {
  machine = Machine([[2, 0], [0, 1], [2, 2]], [Move { state: 2, input: 1 }])
  expect image(machine, [0, 1, 2], 0) == [0, 2]
  expect image(machine, [0, 1], 1) == [0, 1]
  expect image(machine, [0, 1, 2], 1) is none
}
