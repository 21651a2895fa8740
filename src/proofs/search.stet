// Why a sweep that drops nothing for its width misses no shorter sequence, though it skips the sets
// that it has seen and those that the pairs rule out.

part of search

spec data StateSet { states: List<Int> }

// A number of inputs, with no upper limit.
spec data Length { count: Int }

spec fn Tree.set(self, at: Int) -> [Int] {
  if 0 <= at < @sets.size { @sets.key_at(at) } else { [] }
}

spec fn Tree.is_sound(self, goal: Goal) -> Bool {
  (every leaf in @frontier { leaf.at < @sets.size })
    and every at in 0..@sets.size { has_way_to_go(goal, @set(at)) }
}

// The input is forbidden in these states, or it leads to a set that's ruled out or is in the tree.
spec fn Tree.has_tried(
  self,
  machine: Machine,
  pairs: Pairs,
  states: [Int],
  input: Int,
  spare: Int?,
) -> Bool {
  (any state in states { machine.step(state, input) == broken })
    or (any after: StateSet {
      machine.takes(states, input, after.states) and pairs.rule_out(after.states, spare)
    })
    or any at in 0..@sets.size { machine.takes(states, input, @set(at)) }
}

spec fn Tree.keeps_sets_of(self, before: Tree) -> Bool {
  @sets.size >= before.sets.size and every at in 0..before.sets.size { @set(at) == before.set(at) }
}

spec fn Tree.has_no_more(self, before: Tree) -> Bool {
  @sets.size == before.sets.size
    and @keeps_sets_of(before)
    and @frontier == before.frontier
    and @depths == before.depths
}

spec fn Tree.has_one_more(self, before: Tree, machine: Machine, goal: Goal, link: Link) -> Bool {
  at = before.sets.size
  @sets.size == at + 1
    and @keeps_sets_of(before)
    and has_way_to_go(goal, @set(at))
    and @depths == before.depths + [before.depth(link.from) + 1]
    and machine.takes(before.set(link.from), link.input, @set(at))
    and @frontier.size == before.frontier.size + 1
    and before.frontier.is_prefix_of(@frontier)
    and @frontier[before.frontier.size].at == at
}

spec fn Tree.leads_to(self, machine: Machine, states: [Int]) -> Bool {
  any link: Link {
    link.from < @sets.size and machine.takes(@set(link.from), link.input, states)
  }
}

// Each new set is in the frontier, and is one input on from an old one.
spec fn Tree.grew_from(self, before: Tree, machine: Machine, goal: Goal) -> Bool {
  @is_sound(goal) and @keeps_sets_of(before) and every at in before.sets.size..@sets.size {
    before.leads_to(machine, @set(at)) and any leaf in @frontier { leaf.at == at }
  }
}

spec fn Tree.is_level_after(
  self,
  before: Tree,
  machine: Machine,
  pairs: Pairs,
  spare: Int?,
) -> Bool {
  @grew_from(before, machine, pairs.goal) and every leaf in before.frontier {
    every input in 0..machine.input_count {
      @has_tried(machine, pairs, before.set(leaf.at), input, spare)
    }
  }
}

spec fn Tree.all_need(self, machine: Machine, goal: Goal, length: Int) -> Bool {
  every at in 0..@sets.size { needs(machine, goal, @set(at), length) }
}

spec fn Tree.leaves_need(self, machine: Machine, goal: Goal, length: Int) -> Bool {
  every leaf in @frontier { needs(machine, goal, @set(leaf.at), length) }
}

spec fn beats(length: Int, to_beat: Int?) -> Bool {
  if to_beat is some(best) { length < best } else { true }
}

// Suppose that the starts need `depth + rest` inputs. Then every set in the tree needs `rest`, and
// if that many would do and would be worth having, they would do for some set in the frontier.
spec fn Tree.is_on_track(
  self,
  machine: Machine,
  goal: Goal,
  starts: [Int],
  depth: Int,
  rest: Int,
  to_beat: Int?,
) -> Bool {
  if rest < 0 or not needs(machine, goal, starts, depth + rest) { return true }
  @all_need(machine, goal, rest)
    and (not beats(depth + rest, to_beat)
      or needs(machine, goal, starts, depth + rest + 1)
      or not @leaves_need(machine, goal, rest + 1))
}

// What holds when the frontier is `depth` inputs from the starts.
spec fn Tree.has_searched(
  self,
  machine: Machine,
  goal: Goal,
  starts: [Int],
  depth: Int,
  to_beat: Int?,
) -> Bool {
  needs(machine, goal, starts, depth + 1) and every rest: Length {
    @is_on_track(machine, goal, starts, depth, rest.count, to_beat)
  }
}

proof fn tried_needs(
  machine: Machine,
  pairs: Pairs,
  tree: Tree,
  states: [Int],
  input: Int,
  spare: Int?,
  length: Int,
) {
  require pairs.are_for(machine, pairs.goal), tree.has_tried(machine, pairs, states, input, spare)
  require tree.all_need(machine, pairs.goal, length), if spare is some(most) { length <= most + 1 }
  claim needs_through(machine, pairs.goal, states, input, length + 1)

  if any state in states { machine.step(state, input) == broken } {
    no_way_through(machine, pairs.goal, states, input, length + 1)
  } else {
    prove every after: StateSet {
      if machine.takes(states, input, after.states) and pairs.rule_out(after.states, spare) {
        needs_through(machine, pairs.goal, states, input, length + 1)
      }
    } by {
      // This is why the pairs' distances may be used to leave a set out.
      ruled_out(machine, pairs, after.states, spare, length)
    }
  }
}

proof fn stays_on_track(
  machine: Machine,
  pairs: Pairs,
  starts: [Int],
  before: Tree,
  after: Tree,
  depth: Int,
  rest: Int,
  to_beat: Int?,
  spare: Int?,
) {
  require pairs.are_for(machine, pairs.goal),
    before.is_sound(pairs.goal),
    after.is_level_after(before, machine, pairs, spare)
  require is_spare(spare, depth + 1, to_beat),
    before.has_searched(machine, pairs.goal, starts, depth, to_beat)
  claim after.is_on_track(machine, pairs.goal, starts, depth + 1, rest, to_beat)

  if rest >= 0 and needs(machine, pairs.goal, starts, depth + 1 + rest) {
    prove every at in 0..after.sets.size {
      every link: Link {
        if link.from < before.sets.size
            and machine.takes(before.set(link.from), link.input, after.set(at)) {
          needs(machine, pairs.goal, after.set(at), rest)
        }
      }
    } by {
      needs_after(machine, pairs.goal, before.set(link.from), link.input, after.set(at), rest)
    }

    if beats(depth + 1 + rest, to_beat) and after.leaves_need(machine, pairs.goal, rest + 1) {
      prove every leaf in before.frontier {
        needs(machine, pairs.goal, before.set(leaf.at), rest + 2)
      } by {
        prove every input in 0..machine.input_count {
          needs_through(machine, pairs.goal, before.set(leaf.at), input, rest + 2)
        } by {
          tried_needs(machine, pairs, after, before.set(leaf.at), input, spare, rest + 1)
        }

        needs_by_first_input(machine, pairs.goal, before.set(leaf.at), rest + 2)
      }
    }
  }
}

spec fn is_spare(spare: Int?, length: Int, to_beat: Int?) -> Bool {
  match to_beat {
    some(best) => length < best and spare is some(count) and count == best - 1 - length
    none => spare is none
  }
}

proof fn level_done(
  machine: Machine,
  pairs: Pairs,
  starts: [Int],
  before: Tree,
  after: Tree,
  depth: Int,
  to_beat: Int?,
  spare: Int?,
) {
  require pairs.are_for(machine, pairs.goal),
    before.is_sound(pairs.goal),
    after.is_level_after(before, machine, pairs, spare)
  require is_spare(spare, depth + 1, to_beat)
  claim if before.has_searched(machine, pairs.goal, starts, depth, to_beat) {
    after.has_searched(machine, pairs.goal, starts, depth + 1, to_beat)
  }

  if before.has_searched(machine, pairs.goal, starts, depth, to_beat) {
    prove every rest: Length {
      after.is_on_track(machine, pairs.goal, starts, depth + 1, rest.count, to_beat)
    } by {
      stays_on_track(machine, pairs, starts, before, after, depth, rest.count, to_beat, spare)
    }
  }
}

// With an empty frontier, each length that's ruled out rules out the next.
proof fn no_frontier_left(
  machine: Machine,
  goal: Goal,
  starts: [Int],
  tree: Tree,
  depth: Int,
  rest: Int,
  to_beat: Int?,
) {
  require tree.frontier.size == 0,
    tree.has_searched(machine, goal, starts, depth, to_beat),
    beats(depth + rest, to_beat)
  decreases rest
  claim needs(machine, goal, starts, depth + rest + 1)

  if rest > 0 {
    no_frontier_left(machine, goal, starts, tree, depth, rest - 1, to_beat)
  }
}

proof fn last_level(
  machine: Machine,
  goal: Goal,
  starts: [Int],
  tree: Tree,
  depth: Int,
  to_beat: Int?,
) {
  claim if tree.frontier.size == 0 and tree.has_searched(machine, goal, starts, depth, to_beat) {
    every sequence: Sequence {
      if beats(sequence.inputs.size, to_beat) { not resets(machine, goal, starts, sequence.inputs) }
    }
  }

  if tree.frontier.size == 0 and tree.has_searched(machine, goal, starts, depth, to_beat) {
    prove every sequence: Sequence {
      if beats(sequence.inputs.size, to_beat) { not resets(machine, goal, starts, sequence.inputs) }
    } by {
      no_frontier_left(machine, goal, starts, tree, depth, sequence.inputs.size - depth, to_beat)
    }
  }
}
