// A reset sequence, with what's known about the machine after each of its steps.

import ./machine { Input, Machine, State, as_set, image }

pub data Plan {
  inputs: List<Input>,
  // `possibilities[n]` lists the states that the machine could be in after n inputs, in ascending
  // order. So the first list has the starts, and the last has only the final state.
  possibilities: List<List<State>>,
  final_state: State,
}

// Follows the inputs from every start. Returns none if they make a forbidden move, or don't end in
// one state.
pub fn follow(machine: Machine, starts: [State], take inputs: List<Input>) -> Plan? {
  var possibilities: List<List<State>> = [as_set(starts)]
  for step, input in inputs {
    possibilities.push(try image(machine, possibilities[step], input))
  }

  [final_state] = possibilities[inputs.size] else return none
  Plan { inputs, possibilities, final_state }
}
