// Why the backward search gives a distance to just the pairs that can be merged, and why that's the
// length of their shortest merge.

part of pairs

// What the rest of the package relies on.
pub spec fn Pairs.are_for(self, machine: Machine, goal: Goal) -> Bool {
  @goal == goal and @distances.are_for(machine, goal)
}

pub spec fn Pairs.have(self, a: Int, b: Int) -> Bool { @distances.have(a, b) }
pub spec fn Pairs.at(self, a: Int, b: Int) -> Int { @distances.at(a, b) }

// How long a sequence is, if it's in `state` after `count` inputs and then takes the shortest way
// home. It's none if there's no way.
pub spec fn Pairs.length_home(self, count: Int, state: Int) -> Int? {
  if @have(state, state) { count + @at(state, state) } else { none }
}

// The list has just the lower states that can be merged with this one, each at its distance.
pub spec fn Pairs.are_partners(self, state: Int, partners: [Partner]) -> Bool {
  (every partner in partners {
    partner.state < state
      and @have(state, partner.state)
      and partner.distance == @at(state, partner.state)
  })
    and every other in 0..state {
      if @have(state, other) {
        any partner in partners { partner.state == other }
      }
    }
}

pub spec fn Pairs.rule_out(self, states: [Int], limit: Int?) -> Bool {
  any a in states {
    any b in states {
      not @distances.have(a, b) or (limit is some(most) and @distances.at(a, b) > most)
    }
  }
}

// A set takes at least as long to reset as any of its pairs does to merge.
pub proof fn ruled_out(machine: Machine, pairs: Pairs, states: [Int], limit: Int?, length: Int) {
  require pairs.are_for(machine, pairs.goal), pairs.rule_out(states, limit)
  require every state in states { 0 <= state < machine.state_count }
  require if limit is some(most) { length <= most + 1 }
  claim needs(machine, pairs.goal, states, length)
}

// Whether the input takes a pair to one whose shortest merge has `distance` inputs.
pub spec fn Pairs.leave_at(
  self,
  machine: Machine,
  a: Int,
  b: Int,
  input: Int,
  distance: Int,
) -> Bool {
  @have(machine.step(a, input), machine.step(b, input))
    and @at(machine.step(a, input), machine.step(b, input)) == distance
}

// The first input of a pair's shortest merge brings it one nearer.
pub proof fn one_nearer(machine: Machine, pairs: Pairs, a: Int, b: Int) {
  require pairs.are_for(machine, pairs.goal), pairs.have(a, b), pairs.at(a, b) > 0
  claim any input in 0..machine.input_count {
    pairs.leave_at(machine, a, b, input, pairs.at(a, b) - 1)
  }

  prove every merge: Sequence {
    if merge.inputs.size == pairs.at(a, b) and joins(machine, pairs.goal, a, b, merge.inputs) {
      pairs.leave_at(machine, a, b, merge.inputs[0], pairs.at(a, b) - 1)
    }
  } by {
    first = merge.inputs[0]
    rest = Sequence { inputs: merge.inputs[1..] }
    stays_broken(machine, rest.inputs)
    after = pairs.at(machine.step(a, first), machine.step(b, first))
    joined_after(machine, pairs.goal, a, b, first, after + 1)
  }
}

pub proof fn one_state_at_0(machine: Machine, pairs: Pairs, a: Int, b: Int) {
  require pairs.are_for(machine, pairs.goal), pairs.have(a, b), pairs.at(a, b) == 0
  claim a == b
}

spec fn Distances.are_for(self, machine: Machine, goal: Goal) -> Bool {
  @rows.size == machine.state_count and every a in 0..machine.state_count {
    every b in 0..machine.state_count {
      @have(a, b) == can_join(machine, goal, a, b)
        and (not @have(a, b) or can_join_in(machine, goal, a, b, @at(a, b)))
        and @at(a, b) == @at(b, a)
        and (@at(a, a) == 0) == goal.accepts(a)
        and every sequence: Sequence {
          if joins(machine, goal, a, b, sequence.inputs) { @at(a, b) <= sequence.inputs.size }
        }
    }
  }
}

spec fn Distances.at(self, a: Int, b: Int) -> Int {
  claim 0 <= result <= unreached
  claim result == unreached or (0 <= a < @rows.size and 0 <= b < @rows.size)

  low = min(a, b)
  high = max(a, b)
  if 0 <= low and high < @rows.size and low < @rows[high].size {
    @rows[high][low]
  } else {
    unreached
  }
}

spec fn Distances.have(self, a: Int, b: Int) -> Bool { @at(a, b) != unreached }

spec fn Distances.unreached_count(self) -> Int {
  claim result >= 0

  @rows.sum(row => row.count(distance => distance == unreached))
}

spec fn Distances.include(self, states: [Int]) -> Bool {
  every state in states { 0 <= state < @rows.size }
}

// How many pairs may need merging. With homes, that includes each state with itself.
spec fn pair_count(state_count: Int, goal: Goal) -> Int {
  state_count * (state_count - 1) / 2 + if goal is :anywhere { 0 } else { state_count }
}

spec fn is_either_way(x: Int, y: Int, a: Int, b: Int) -> Bool {
  (x == a and y == b) or (x == b and y == a)
}

spec fn lists(level: [Pair], a: Int, b: Int) -> Bool {
  any pair in level { is_either_way(pair.a, pair.b, a, b) }
}

spec fn Distances.are_at(self, level: [Pair], distance: Int) -> Bool {
  every pair in level { @have(pair.a, pair.b) and @at(pair.a, pair.b) == distance }
}

// `into[target]` has just the states below `limit` that the input takes there.
spec fn are_sources(machine: Machine, input: Int, into: [List<Int>], limit: Int) -> Bool {
  into.size == machine.state_count
    and (every target, states in into {
      every state in states { machine.step(state, input) == target }
    })
    and every state in 0..limit {
      if machine.step(state, input) >= 0 { into[machine.step(state, input)].has(state) }
    }
}

spec fn Distances.are_new(self, size: Int, goal: Goal) -> Bool {
  @rows.size == size and every a in 0..size {
    every b in 0..size {
      @at(a, b) == if a == b and goal.accepts(a) { 0 } else { unreached }
    }
  }
}

// Every pair that's reached has a merge as long as its distance, none is farther than `distance`,
// and `level` lists those that are that far.
spec fn Distances.end_with(
  self,
  machine: Machine,
  goal: Goal,
  level: [Pair],
  distance: Int,
) -> Bool {
  @rows.size == machine.state_count and @are_at(level, distance) and every a in 0..@rows.size {
    every b in 0..@rows.size {
      if @have(a, b) {
        can_join_in(machine, goal, a, b, @at(a, b))
          and @at(a, b) <= distance
          and (@at(a, b) < distance or lists(level, a, b))
      }
    }
  }
}

// A pair is at most one farther than any that it leads to, of those nearer than `distance`.
spec fn Distances.are_complete_below(self, machine: Machine, goal: Goal, distance: Int) -> Bool {
  (every a in 0..machine.state_count { (@at(a, a) == 0) == goal.accepts(a) })
    and every a in 0..machine.state_count {
      every b in 0..machine.state_count {
        every input in 0..machine.input_count { @is_complete_at(machine, a, b, input, distance) }
      }
    }
}

spec fn Distances.is_complete_at(
  self,
  machine: Machine,
  a: Int,
  b: Int,
  input: Int,
  distance: Int,
) -> Bool {
  next = @at(machine.step(a, input), machine.step(b, input))
  if next != unreached and next < distance { @have(a, b) and @at(a, b) <= next + 1 } else { true }
}

// The only changes since `before` gave `distance` to pairs that had none.
spec fn Distances.extend(self, before: Distances, distance: Int) -> Bool {
  @rows.size == before.rows.size and every a in 0..@rows.size {
    every b in 0..@rows.size {
      @at(a, b) == before.at(a, b) or (not before.have(a, b) and @at(a, b) == distance)
    }
  }
}

// And each of those pairs has a left and a right state, and was added to the list.
spec fn Distances.add_only(
  self,
  before: Distances,
  listed: [Pair],
  reached: [Pair],
  lefts: [Int],
  rights: [Int],
  distance: Int,
) -> Bool {
  @extend(before, distance)
    and listed.is_prefix_of(reached)
    and (every at in listed.size..reached.size { @at(reached[at].a, reached[at].b) == distance })
    and every a in 0..@rows.size {
      every b in 0..@rows.size {
        if @at(a, b) != before.at(a, b) {
          lists(reached, a, b)
            and ((lefts.has(a) and rights.has(b)) or (lefts.has(b) and rights.has(a)))
        }
      }
    }
}

// Every pair that the input takes to this one has been reached.
spec fn Distances.cover(self, machine: Machine, pair: Pair, input: Int) -> Bool {
  every a in 0..machine.state_count {
    every b in 0..machine.state_count {
      if machine.step(a, input) == pair.a and machine.step(b, input) == pair.b { @have(a, b) }
    }
  }
}

proof fn unreached_at_first(distances: Distances, size: Int, goal: Goal, done: Int) {
  require distances.are_new(size, goal), 0 <= done <= size
  decreases done
  claim distances.rows[..done].sum(row => row.count(distance => distance == unreached))
    <= pair_count(done, goal)

  if done > 0 {
    unreached_at_first(distances, size, goal, done - 1)
    prove if goal is :anywhere { distances.at(done - 1, done - 1) == 0 }
  }
}

proof fn first_level(machine: Machine, goal: Goal) {
  claim every a in 0..machine.state_count {
    if goal.accepts(a) { can_join_in(machine, goal, a, a, 0) }
  }
}

proof fn pair_done(
  machine: Machine,
  goal: Goal,
  before: Distances,
  after: Distances,
  listed: [Pair],
  reached: [Pair],
  into: [List<Int>],
  input: Int,
  pair: Pair,
  distance: Int,
) {
  require are_sources(machine, input, into, machine.state_count)
  require before.end_with(machine, goal, listed, distance)
  require before.at(pair.a, pair.b) == distance - 1, distance < unreached
  require after.add_only(before, listed, reached, into[pair.a], into[pair.b], distance)
  require every a in into[pair.a] {
    every b in into[pair.b] { after.have(a, b) }
  }

  claim after.end_with(machine, goal, reached, distance)
  claim after.cover(machine, pair, input)

  prove every a in into[pair.a] {
    every b in into[pair.b] {
      can_join_in(machine, goal, a, b, distance) and can_join_in(machine, goal, b, a, distance)
    }
  } by {
    joined_after(machine, goal, a, b, input, distance)
  }
}

proof fn level_done(
  machine: Machine,
  goal: Goal,
  before: Distances,
  after: Distances,
  level: [Pair],
  distance: Int,
) {
  require before.end_with(machine, goal, level, distance),
    before.are_complete_below(machine, goal, distance)
  require distance >= 0, after.extend(before, distance + 1)
  require every input in 0..machine.input_count {
    every pair in level { after.cover(machine, pair, input) }
  }

  claim after.are_complete_below(machine, goal, distance + 1)
}

proof fn last_level(
  machine: Machine,
  goal: Goal,
  distances: Distances,
  level: [Pair],
  distance: Int,
) {
  require level.size == 0, distances.end_with(machine, goal, level, distance)
  require distances.are_complete_below(machine, goal, distance)
  claim distances.are_for(machine, goal)

  prove every a in 0..machine.state_count {
    every b in 0..machine.state_count {
      every sequence: Sequence {
        if joins(machine, goal, a, b, sequence.inputs) {
          distances.have(a, b) and distances.at(a, b) <= sequence.inputs.size
        }
      }
    }
  } by {
    never_beaten(machine, goal, distances, level, distance, a, b, sequence.inputs)
  }
}

proof fn never_beaten(
  machine: Machine,
  goal: Goal,
  distances: Distances,
  level: [Pair],
  distance: Int,
  a: Int,
  b: Int,
  inputs: [Int],
) {
  require level.size == 0, distances.end_with(machine, goal, level, distance)
  require distances.are_complete_below(machine, goal, distance)
  require 0 <= a < machine.state_count,
    0 <= b < machine.state_count,
    joins(machine, goal, a, b, inputs)
  decreases inputs.size
  claim distances.have(a, b) and distances.at(a, b) <= inputs.size

  if inputs.size > 0 {
    stays_broken(machine, inputs[1..])
    never_beaten(
      machine,
      goal,
      distances,
      level,
      distance,
      machine.step(a, inputs[0]),
      machine.step(b, inputs[0]),
      inputs[1..],
    )
  }
}
