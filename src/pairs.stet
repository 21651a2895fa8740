// Finds how to merge each pair of states, by searching backward from the pairs that are already
// one state. It takes time proportional to the number of pairs times the number of inputs.
//
// If the goal names homes, a pair only counts as merged once it's in one of them. A state's
// distance from itself is then the length of its shortest way home.

part proofs/pairs

import ./goal { Goal }
import ./machine { Input, Machine, State, in_two_parts, is_state_set, stays_broken }
import ./merging {
  Sequence, can_join, can_join_in, has_way_home, joined_after, joins, leads_home, needs,
}

// Pairs and distances are narrow, since they're most of the memory that a large machine takes.
data Pair { a: u32, b: u32 }

// The other state of a pair, and the fewest inputs that merge the two.
pub data Partner { state: u32, distance: u32 }

const unreached: u32 = 0xffff_ffff

// The most states whose pairs number less than `unreached`, so that every distance is sure to fit.
// With homes it's one fewer, since a state is also paired with itself.
pub spec fn max_states_that_fit(goal: Goal) -> Int {
  if goal is :anywhere { 92_682 } else { 92_681 }
}

// Ends a call in which a state or a distance doesn't fit in 32 bits. A machine would have to need
// tens of gigabytes to get here, so this is treated like running out of memory.
pub fn too_large(machine: Machine, goal: Goal) -> never {
  proved require machine.state_count > max_states_that_fit(goal)

  panic("a machine of {machine.state_count} states is too large for the table of pairs")
}

pub type Pairs { pub readonly goal: Goal, distances: Distances }

// What each way of finding a sequence is given: a set of starts, and the machine's table of pairs,
// which holds the goal.
pub spec fn is_question(machine: Machine, pairs: Pairs, starts: [Int]) -> Bool {
  pairs.are_for(machine, pairs.goal) and is_state_set(machine, starts)
}

pub fn Pairs.of(machine: Machine, goal: Goal = :anywhere) -> Pairs {
  claim result.are_for(machine, goal)
  claim before too_large(_, _) { machine.state_count > max_states_that_fit(goal) }

  if machine.state_count > unreached { too_large(machine, goal) }
  sources = sources_of(machine)
  var distances = Distances(machine.state_count, goal), depth = 0
  var level = List<Pair>()
  for state in 0..machine.state_count {
    invariant distances.are_at(level, 0) and level.size <= state
    invariant every done in 0..state {
      if goal.accepts(done) { lists(level, done, done) }
    }

    if goal.is_met_in(state) { level.push(Pair { a: u32(state), b: u32(state) }) }
  }

  proof first_level(machine, goal)
  proof unreached_at_first(distances, machine.state_count, goal, machine.state_count)
  while not level.is_empty() {
    decreases distances.unreached_count() + level.size
    invariant distances.end_with(machine, goal, level, depth)

    // No pair has been missed that leads to one in an earlier level.
    invariant distances.are_complete_below(machine, goal, depth)

    // Each level takes at least one pair, so there can't be more levels than pairs.
    invariant depth + distances.unreached_count()
      <= pair_count(machine.state_count, goal) + Int(level.size == 0)

    if depth + 1 >= unreached { too_large(machine, goal) }
    spec before = distances
    var farther = List<Pair>()
    distance = u32(depth + 1)
    for input, into in sources {
      invariant distances.end_with(machine, goal, farther, distance)
      invariant distances.extend(before, distance)
      invariant distances.unreached_count() + farther.size == before.unreached_count()

      for at, pair in level {
        invariant every done in 0..input {
          every other in level { distances.cover(machine, other, done) }
        }

        invariant every done in 0..at { distances.cover(machine, level[done], input) }

        spec was = distances
        spec listed = farther
        distances.reach(into[pair.a], into[pair.b], distance, edit farther)
        proof pair_done(machine, goal, was, distances, listed, farther, into, input, pair, distance)
      }
    }

    proof level_done(machine, goal, before, distances, level, depth)
    depth += 1
    level = farther
  }

  proof last_level(machine, goal, distances, level, depth)
  Pairs { goal, distances }
}

// Returns the fewest inputs that take a and b to one state that the goal accepts, or none if no
// sequence does.
pub fn Pairs.distance(self, a: State, b: State) -> Int? {
  proved require @distances.include([a, b])
  claim match result {
    some(found) => @distances.have(a, b) and found == @distances.at(a, b)
    none => not @distances.have(a, b)
  }

  distance = @distances.get(a, b)
  if distance == unreached { none } else { Int(distance) }
}

// Returns the length of a state's shortest way home, or none if it has no way.
pub fn Pairs.distance_home(self, state: State) -> Int? {
  proved require @distances.include([state])
  claim result == @length_home(0, state)

  @distance(state, state)
}

// Whether the goal accepts a state. This takes one lookup, however many homes there are.
pub fn Pairs.is_home(self, state: State) -> Bool {
  proved require @distances.include([state])
  claim result == (@at(state, state) == 0)

  @distance_home(state) == 0
}

pub fn Pairs.has_way_home(self, state: State) -> Bool {
  proved require @distances.include([state])
  claim result == @have(state, state)

  @distance_home(state) is not none
}

// Returns a shortest way from a state to one that the goal accepts, or none if there's no way.
pub fn Pairs.way_home(self, machine: Machine, start: State) -> List<Input>? {
  proved require @are_for(machine, @goal) and machine.has_states([start])
  claim (result is not none) == has_way_home(machine, @goal, start)
  claim if result is some(inputs) {
    leads_home(machine, @goal, start, inputs) and needs(machine, @goal, [start], inputs.size)
  }

  var inputs = List<Input>(), state = start
  for remaining in reverse 0..try @distance_home(start) {
    invariant machine.run(start, inputs) == state and @have(state, state)
    invariant @at(state, state) == remaining and inputs.size + remaining == @at(start, start)

    proof one_nearer(machine, self, state, state)
    input = @input_home(machine, state, remaining) else never
    proof in_two_parts(machine, start, inputs, [input])
    inputs.push(input)
    state = machine.next(state, input) else never
  }

  inputs
}

// Finds an allowed input that leaves a state this far from its nearest home.
fn Pairs.input_home(self, machine: Machine, state: State, distance: Int) -> Input? {
  proved require @are_for(machine, @goal)
  claim if result is some(input) { @leave_at(machine, state, state, input, distance) }
  claim if result is none {
    every input in 0..machine.input_count { not @leave_at(machine, state, state, input, distance) }
  }

  for input in 0..machine.input_count {
    if machine.next(state, input) is some(next) and @distance_home(next) == distance {
      return input
    }
  }

  none
}

// Lists the lower states that can be merged with this one, nearest first.
pub fn Pairs.partners(self, state: State) -> List<Partner> {
  proved require @distances.include([state])
  claim @are_partners(state, result)
  claim result.sorted((a, b) => a.distance < b.distance)

  var partners = List<Partner>()
  partners.reserve(state)
  for other, distance in @distances.rows[state][..state] {
    if distance != unreached { partners.push(Partner { state: u32(other), distance }) }
  }

  partners.sort_by_int(partner => partner.distance)
  partners
}

// Returns two of the states that can never be merged, if there are any.
pub fn Pairs.unmergeable(self, states: [State]) -> (State, State)? {
  proved require @distances.include(states)
  claim if result is some((a, b)) {
    states.has(a) and states.has(b) and not @distances.have(a, b)
  }

  claim if result is none {
    every j in 0..states.size {
      every i in 0..j { @distances.have(states[i], states[j]) }
    }
  }

  for at, b in states {
    for a in states[..at] {
      if @distance(a, b) is none { return (a, b) }
    }
  }

  none
}

// Adds up the distances between every two of the states, as a measure of how hard they are to
// merge. Returns none if two of them can't be merged, or take more than `limit` inputs. A state
// that's alone is paired with itself.
pub fn Pairs.spread(self, states: [State], limit: Int?) -> Int? {
  require states.size <= 1 << 31
  proved require @distances.include(states)
  claim if result is none { @rule_out(states, limit) }

  if states is [only] {
    distance = try @distance_home(only)
    return if limit is some(most) and distance > most { none } else { distance }
  }

  var total = 0
  for at, b in states {
    var row = 0
    for done, a in states[..at] {
      invariant 0 <= row <= done * unreached

      distance = try @distance(a, b)
      if limit is some(most) and distance > most { return none }
      row += distance
    }

    // It's only a rank, so the very largest may tie. Doing this for each pair costs a tenth more.
    total = total.saturating_add(row)
  }

  total
}

// Turns the table around: `result[input][target]` lists the states that may make that move.
fn sources_of(machine: Machine) -> List<List<List<State>>> {
  claim result.size == machine.input_count
  claim every input, into in result { are_sources(machine, input, into, machine.state_count) }

  var sources = List<List<List<State>>>()
  for input in 0..machine.input_count {
    var into = List.filled(machine.state_count, List<State>())
    for state in 0..machine.state_count {
      if machine.next(state, input) is some(target) { into[target].push(state) }
    }

    sources.push(into)
  }

  sources
}

// A triangle, which holds each pair once, in the row of its higher state.
type Distances { rows: List<List<u32>> }
  claim @rows.size <= unreached and every high, row in @rows { row.size == high + 1 }

fn Distances.new(state_count: Size, goal: Goal) -> Distances {
  proved require state_count <= unreached
  claim result.are_new(state_count, goal)

  Distances {
    rows: List.filled_by(state_count, high => {
      own = if goal.is_met_in(high) { 0 } else { unreached }
      List.filled_by(high + 1, low => if low == high { own } else { unreached })
    }),
  }
}

fn Distances.get(self, a: State, b: State) -> u32 {
  proved require @include([a, b])
  claim result == @at(a, b) and result == @at(b, a)

  @rows[max(a, b)][min(a, b)]
}

fn Distances.set(edit self, a: State, b: State, distance: u32) {
  proved require @include([a, b])
  claim @rows.size == old @rows.size and @at(a, b) == distance and @at(b, a) == distance
  claim @unreached_count()
    == (old self).unreached_count() - Int(not (old self).have(a, b)) + Int(not @have(a, b))
  claim every x in 0..@rows.size {
    every y in 0..@rows.size {
      is_either_way(x, y, a, b) or @at(x, y) == (old self).at(x, y)
    }
  }

  @rows[max(a, b)][min(a, b)] = distance
}

// Gives `distance` to each unreached pair of a left and a right state, and adds it to `reached`.
fn Distances.reach(
  edit self,
  lefts: [State],
  rights: [State],
  distance: u32,
  edit reached: List<Pair>,
) {
  proved require distance != unreached and @include(lefts) and @include(rights)
  claim @add_only(old self, old reached, reached, lefts, rights, distance)
  claim @unreached_count() + reached.size == (old self).unreached_count() + (old reached).size
  claim every a in lefts {
    every b in rights { @have(a, b) }
  }

  for a in lefts {
    invariant @add_only(old self, old reached, reached, lefts, rights, distance)

    for b in rights {
      if @get(a, b) == unreached {
        @set(a, b, distance)
        reached.push(Pair { a: u32(a), b: u32(b) })
      }
    }
  }
}
