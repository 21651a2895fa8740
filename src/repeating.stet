// Finds the best sequence that repeats one input until the starts merge, and then takes the
// shortest way home. That's how most machines are homed: drive to a stop, and back off.

import ./machine { Input, Machine, State, image, is_ascending }
import ./pairs { Pairs }

// Giving an input `count` times leaves every start in `state`.
data Stop { input: Input, count: Size, state: State }

// Where each state is after an input is given `count` times, or none if that's forbidden.
data Jump { count: Size, targets: List<State?> }

// `home_pairs` say where the homes are. If any state will do, there's no way home to add.
pub fn repeating_answer(machine: Machine, home_pairs: Pairs, starts: [State]) -> List<Input>? {
  proved require home_pairs.are_for(machine, home_pairs.goal)
    and starts.size > 1
    and machine.has_states(starts)
    and is_ascending(starts)

  var best: Stop? = none, fewest = Int.max_value()
  for input in 0..machine.input_count {
    stop = stop_of(machine, starts, input) else continue
    rest = home_pairs.distance(stop.state, stop.state) else continue
    if stop.count + rest < fewest { (best, fewest) = (stop, stop.count + rest) }
  }

  stop = try best
  List.filled(stop.count, stop.input) + try home_pairs.way_home(machine, stop.state)
}

// Finds how few times an input has to be given to merge the starts, with no forbidden move. It's a
// binary search, since following every start one step at a time would cost as much as a plan does.
fn stop_of(machine: Machine, starts: [State], input: Input) -> Stop? {
  var states = copy starts, count = 0
  for jump in reverse jumps_of(machine, input) {
    if jump.image(states) is some(after) and after.any(state => state != after[0]) {
      states = after
      count += jump.count
    }
  }

  // That's as far as they go while they're apart, so the next input merges them or none does.
  some([state]) = image(machine, states, input) else return none
  Stop { input, count: count + 1, state }
}

// Makes the jumps of 1, 2, 4 and so on, up to the number of states. By then every state is going
// round a cycle, so no more will merge.
fn jumps_of(machine: Machine, input: Input) -> List<Jump> {
  var jumps = List<Jump>()
  var jump = Jump { count: 1, targets: machine.states().map(state => machine.next(state, input)) }
  while 2 * jump.count <= machine.state_count {
    doubled = jump.doubled()
    jumps.push(replace(edit jump, doubled))
  }

  jumps.push(jump)
  jumps
}

fn Jump.doubled(self) -> Jump {
  Jump { count: 2 * @count, targets: @targets.map(target => @targets[try target]) }
}

// Returns where each of the states lands, or none if the jump is forbidden in any.
fn Jump.image(self, states: [State]) -> List<State>? {
  var after = List<State>()
  after.reserve(states.size)
  for state in states { after.push(try @targets[state]) }
  after
}
