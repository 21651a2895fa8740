// Facts about following a sequence of inputs, and about sets of states.

part of machine

pub proof fn stays_broken(machine: Machine, inputs: [Int]) {
  claim machine.run(broken, inputs) == broken

  if inputs.size > 0 { stays_broken(machine, inputs[1..]) }
}

pub proof fn stays_in_table(machine: Machine, start: Int, inputs: [Int]) {
  require broken <= start < machine.state_count
  claim broken <= machine.run(start, inputs) < machine.state_count

  if inputs.size > 0 {
    stays_in_table(machine, machine.step(start, inputs[0]), inputs[1..])
  }
}

pub proof fn first_input(machine: Machine, start: Int, first: Int, rest: [Int]) {
  claim machine.run(start, [first] + rest) == machine.run(machine.step(start, first), rest)
}

pub proof fn in_two_parts(machine: Machine, start: Int, first: [Int], second: [Int]) {
  claim machine.run(start, first + second) == machine.run(machine.run(start, first), second)

  if first.size > 0 {
    in_two_parts(machine, machine.step(start, first[0]), first[1..], second)
  }
}

pub proof fn same_set(a: [Int], b: [Int]) {
  require is_ascending(a), is_ascending(b), have_same_states(a, b)
  claim a == b

  same_members_sorted(a, b, (x, y) => x < y)
}
