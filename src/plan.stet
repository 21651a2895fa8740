// A reset sequence, with what's known about the machine after each of its steps.

import ./goal { Goal }
import ./machine {
  Input, Machine, State, as_set, broken, have_same_states, image, in_two_parts, is_ascending,
  stays_broken,
}
import ./merging { resets }

pub data Plan {
  inputs: List<Input>,
  // `possibilities[n]` lists the states that the machine could be in after n inputs, in ascending
  // order. So the first list has the starts, and the last has only the final state.
  possibilities: List<List<State>>,
  final_state: State,
}

// Without this, a program that adds the package couldn't print a plan, since it holds lists.
Plan is Shown {
  fn text(self) -> Text {
    "Plan \{ inputs: {@inputs}, possibilities: {@possibilities}, final_state: {@final_state} }"
  }
}

// Follows the inputs from every start. Returns none if they make a forbidden move, or don't end in
// one state.
pub fn follow(machine: Machine, starts: [State], take inputs: List<Input>) -> Plan? {
  proved require not starts.has(broken)
  claim (result is not none) == (starts.size > 0 and resets(machine, :anywhere, starts, old inputs))
  claim if result is some(plan) { plan.inputs == old inputs }
  claim if result is some(plan) { plan.works(machine, starts) }
  claim if result is some(plan) { plan.shows_possibilities(machine, starts) }

  var possibilities: List<List<State>> = [as_set(starts)]
  for step, input in inputs {
    invariant are_possibilities(machine, starts, inputs, possibilities)

    proof allowed_so_far(machine, starts, inputs, step, possibilities[step])
    after = try image(machine, possibilities[step], input)
    proof one_step_on(machine, starts, inputs, step, possibilities[step], after)
    possibilities.push(after)
  }

  proof one_end(machine, starts, inputs, possibilities[inputs.size])
  [final_state] = possibilities[inputs.size] else return none
  proof never_broken(machine, starts, inputs, possibilities)
  Plan { inputs, possibilities, final_state }
}

// From every start, the inputs end in the final state, and make no forbidden move on the way.
pub spec fn Plan.works(self, machine: Machine, starts: [Int]) -> Bool {
  every start in starts {
    machine.run(start, @inputs) == @final_state
      and every n in 0..=@inputs.size { machine.run(start, @inputs[..n]) != broken }
  }
}

pub spec fn Plan.shows_possibilities(self, machine: Machine, starts: [Int]) -> Bool {
  @possibilities.size == @inputs.size + 1
    and are_possibilities(machine, starts, @inputs, @possibilities)
}

pub proof fn for_same_starts(plan: Plan, machine: Machine, starts: [Int], others: [Int]) {
  require have_same_states(starts, others)
  require plan.works(machine, starts), plan.shows_possibilities(machine, starts)
  claim plan.works(machine, others) and plan.shows_possibilities(machine, others)
}

pub proof fn ends_in_goal(plan: Plan, machine: Machine, goal: Goal, starts: [Int]) {
  require starts.size > 0, plan.works(machine, starts), resets(machine, goal, starts, plan.inputs)
  claim goal.accepts(plan.final_state)
}

// Each list is right for the inputs before it, and is no longer than the last.
spec fn are_possibilities(
  machine: Machine,
  starts: [Int],
  inputs: [Int],
  lists: [List<Int>],
) -> Bool {
  lists.size <= inputs.size + 1
    and (every n, states in lists { are_ends(machine, starts, inputs[..n], states) })
    and every n in 1..lists.size { lists[n].size <= lists[n - 1].size }
}

// Whether `ends` lists just the states that the inputs lead to, each once.
spec fn are_ends(machine: Machine, starts: [Int], inputs: [Int], ends: [Int]) -> Bool {
  is_ascending(ends)
    and not ends.has(broken)
    and (every start in starts { ends.has(machine.run(start, inputs)) })
    and every end in ends {
      any start in starts { machine.run(start, inputs) == end }
    }
}

proof fn one_step_on(
  machine: Machine,
  starts: [Int],
  inputs: [Int],
  n: Int,
  before: [Int],
  after: [Int],
) {
  require 0 <= n < inputs.size, are_ends(machine, starts, inputs[..n], before)
  require machine.takes(before, inputs[n], after), is_ascending(after), not after.has(broken)
  claim are_ends(machine, starts, inputs[..n + 1], after)

  prove every start in starts {
    machine.run(start, inputs[..n + 1]) == machine.step(machine.run(start, inputs[..n]), inputs[n])
  } by {
    in_two_parts(machine, start, inputs[..n], [inputs[n]])
  }
}

// A forbidden move is never undone, so inputs that reset the starts make none on the way.
proof fn allowed_so_far(machine: Machine, starts: [Int], inputs: [Int], n: Int, states: [Int]) {
  require 0 <= n < inputs.size, are_ends(machine, starts, inputs[..n], states)
  claim if resets(machine, :anywhere, starts, inputs) {
    every state in states { machine.step(state, inputs[n]) != broken }
  }

  prove every start in starts {
    if machine.run(start, inputs) != broken {
      machine.step(machine.run(start, inputs[..n]), inputs[n]) != broken
    }
  } by {
    in_two_parts(machine, start, inputs[..n], inputs[n..])
    stays_broken(machine, inputs[n + 1..])
  }
}

proof fn one_end(machine: Machine, starts: [Int], inputs: [Int], ends: [Int]) {
  require are_ends(machine, starts, inputs, ends)
  claim (ends.size == 1) == (starts.size > 0 and resets(machine, :anywhere, starts, inputs))

  // Two ends would be different states, each reached from some start.
  if ends.size > 1 { prove ends[0] != ends[1] }
}

proof fn never_broken(machine: Machine, starts: [Int], inputs: [Int], lists: [List<Int>]) {
  require lists.size == inputs.size + 1, are_possibilities(machine, starts, inputs, lists)
  claim every n in 0..=inputs.size {
    every start in starts { machine.run(start, inputs[..n]) != broken }
  }
}
