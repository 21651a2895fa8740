import /samples/machines { wheel }
import ./machine { Move }

test "a plan shows the possibilities shrinking" {
  expect follow(Machine(wheel(3)), [2, 0, 1, 2], [1, 0, 0, 1]) == Plan {
    inputs: [1, 0, 0, 1],
    possibilities: [[0, 1, 2], [1, 2], [0, 2], [0, 1], [1]],
    final_state: 1,
  }
}

test "inputs that leave two possibilities aren't a plan" {
  expect follow(Machine(wheel(3)), [0, 1, 2], [1, 0, 0]) is none
}

test "inputs that are forbidden from even one start aren't a plan" {
  machine = Machine(wheel(3), [Move { state: 2, input: 1 }])
  expect follow(machine, [0, 1, 2], [1, 0, 0, 1]) is none
  expect follow(machine, [0, 1], [1, 0, 0, 1]) is not none
}
