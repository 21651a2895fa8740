// Finds how to merge each pair of states, by searching backward from the pairs that are already
// one state. It takes time proportional to the number of pairs times the number of inputs.

import ./machine { Machine, State }

// Pairs and distances are narrow, since they're most of the memory that a large machine takes.
pub data Pair { a: u32, b: u32 }

const unreached: u32 = 0xffff_ffff

pub type Pairs {
  distances: Distances,
  // `by_distance[d]` lists the pairs whose shortest merge takes d inputs.
  pub readonly by_distance: List<List<Pair>>,
}

pub fn Pairs.of(machine: Machine) -> Pairs {
  sources = sources_of(machine)
  var distances = Distances(machine.state_count), by_distance = List<List<Pair>>()
  var level = List.filled_by(machine.state_count, state => Pair { a: u32(state), b: u32(state) })
  while not level.is_empty() {
    var farther = List<Pair>()
    distance = u32(by_distance.size + 1)
    for into in sources {
      for pair in level {
        distances.reach(into[pair.a], into[pair.b], distance, edit farther)
      }
    }

    by_distance.push(level)
    level = farther
  }

  Pairs { distances, by_distance }
}

// Returns the fewest inputs that take a and b to one state, or none if no sequence does.
pub fn Pairs.distance(self, a: State, b: State) -> Int? {
  distance = @distances.get(a, b)
  if distance == unreached { none } else { Int(distance) }
}

// Returns two of the states that can never be merged, if there are any.
pub fn Pairs.unmergeable(self, states: [State]) -> (State, State)? {
  for at, b in states {
    for a in states[..at] {
      if @distance(a, b) is none { return (a, b) }
    }
  }

  none
}

// Adds up the distances between every two of the states, as a measure of how hard they are to
// merge. Returns none if two of them can't be merged in `limit` inputs or fewer.
pub fn Pairs.spread(self, states: [State], limit: Int) -> Int? {
  var total = 0
  for at, b in states {
    for a in states[..at] {
      distance = try @distance(a, b)
      if distance > limit { return none }
      total += distance
    }
  }

  total
}

// Turns the table around: `result[input][target]` lists the states that may make that move.
fn sources_of(machine: Machine) -> List<List<List<State>>> {
  var sources = List.filled(machine.input_count, List.filled(machine.state_count, List<State>()))
  for input in 0..machine.input_count {
    for state in 0..machine.state_count {
      if machine.next(state, input) is some(target) { sources[input][target].push(state) }
    }
  }

  sources
}

// A triangle, which holds each pair once, in the row of its higher state.
type Distances { rows: List<List<u32>> }

fn Distances.new(state_count: Size) -> Distances {
  Distances {
    rows: List.filled_by(state_count, high => List.filled_by(high + 1, low => if low == high {
      0
    } else {
      unreached
    })),
  }
}

fn Distances.get(self, a: State, b: State) -> u32 { @rows[max(a, b)][min(a, b)] }

// Gives `distance` to each unreached pair of a left and a right state, and adds it to `reached`.
fn Distances.reach(
  edit self,
  lefts: [State],
  rights: [State],
  distance: u32,
  edit reached: List<Pair>,
) {
  require distance != unreached

  for a in lefts {
    for b in rights {
      if @get(a, b) == unreached {
        @rows[max(a, b)][min(a, b)] = distance
        reached.push(Pair { a: u32(a), b: u32(b) })
      }
    }
  }
}
