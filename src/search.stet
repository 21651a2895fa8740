// Searches sets of states, breadth first, for a shorter sequence than the best that's known.
//
// A search of every set gives nothing until it finishes, and on a large machine it never does. So
// half of the effort goes to sweeps that keep only the most promising sets at each length, each
// wider than the last. The search is finished by the first sweep that has room for every set.

part proofs/links, proofs/needs, proofs/search

import ./finding { Finding, is_at_most, works_if_any }
import ./goal { Goal }
import ./machine { Input, Machine, State, broken, image, stays_broken }
import ./merging { Sequence, needs, resets }
import ./pairs { Pairs, is_question, ruled_out }

// How many times wider each sweep is than the last.
const widening = 4

// Looks for a sequence that merges a set of states in fewer inputs than `known` does, and ends
// where the pairs' goal says.
pub fn improve(
  machine: Machine,
  pairs: Pairs,
  starts: [State],
  take known: List<Input>?,
  effort: Size,
) -> Finding {
  proved require is_question(machine, pairs, starts)
    and works_if_any(machine, pairs.goal, starts, known)
  claim result.is_true_of(machine, pairs.goal, starts)
  claim is_at_most(result.inputs?.size, (old known)?.size)
  claim if starts.size == 1 { result.is_finished }
  claim if effort == 0 and starts.size > 1 { result.inputs == old known }

  if starts is [only] {
    return Finding { inputs: pairs.way_home(machine, only), is_finished: true }
  }

  var best = Finding { inputs: known, is_finished: false }
  var budget = Budget { left: effort / 2 }, width = 1
  loop {
    decreases budget.left

    best = sweep(machine, pairs, starts, best.inputs, width, edit budget) catch _ { break }
    if best.is_finished { return best }
    width *= widening
  }

  // A narrow sweep can wander for as long as it's allowed, and miss a short sequence. So the other
  // half is kept for a sweep that drops nothing.
  budget = Budget { left: effort - effort / 2 }
  sweep(machine, pairs, starts, best.inputs, Int.max_value(), edit budget) catch _ { best }
}

// Looks for a sequence that merges two or more states in fewer inputs than `known` does. It's only
// finished if `width` never made it drop a set.
fn sweep(
  machine: Machine,
  pairs: Pairs,
  starts: [State],
  known: List<Input>?,
  width: Int,
  edit budget: Budget,
) -> Finding fails OutOfEffort {
  proved require width > 0
  proved require pairs.are_for(machine, pairs.goal)
    and starts.size > 1
    and starts[0] != starts[1]
    and works_if_any(machine, pairs.goal, starts, known)
  claim if succeeds {
    result.is_true_of(machine, pairs.goal, starts) and is_at_most(result.inputs?.size, known?.size)
  }

  claim if succeeds and old budget.left == 0 { budget.left == 0 and result.inputs == known }
  claim if succeeds and not result.is_finished { budget.left < old budget.left and width < 1 << 56 }

  var tree = Tree(starts), length = 1, is_finished = true
  spec to_beat = known?.size
  while not tree.frontier.is_empty() {
    decreases (budget.left, tree.frontier.size)
    invariant if is_finished {
      tree.has_searched(machine, pairs.goal, starts, length - 1, to_beat)
    }

    invariant tree.is_linked(machine) and tree.set(0) == starts and tree.reaches(length - 1)

    // Each length costs some effort, so this count can't overflow.
    invariant tree.frontier.size == 0 or length + budget.left <= old budget.left + 1

    // How many more inputs could follow these, in a sequence that's still worth having.
    spare = known.map(inputs => inputs.size - 1 - length)
    if spare is some(count) and count < 0 { break }

    spec before = tree
    if tree.grow(machine, pairs, spare, edit budget) is some(last) {
      return Finding { inputs: tree.inputs_through(machine, pairs.goal, last, length), is_finished }
    }

    proof level_done(machine, pairs, starts, before, tree, length - 1, to_beat, spare)
    length += 1
    if tree.frontier.size > width {
      tree.frontier.sort_by_int(leaf => leaf.spread)
      tree.frontier.truncate(width)
      is_finished = false
    }
  }

  proof last_level(machine, pairs.goal, starts, tree, length - 1, to_beat)
  Finding { inputs: copy known, is_finished }
}

// The sets that a sweep has reached, each of which is known by its position in `sets`.
type Tree {
  sets: Set<List<State>>,
  // How each set was first reached, apart from the starts, so `links[at - 1]` leads to set `at`.
  links: List<Link>,
  // The sets that are still to be tried with each input.
  frontier: List<Leaf>,
  // How many links lead from the starts to each set.
  depths: ProofOnly<List<Size>> = proof_only([0]),
}

data Link { from: Size, input: Input }
data Leaf { at: Size, spread: Int }

fn Tree.new(starts: [State]) -> Tree {
  claim result.sets.size == 1 and result.set(0) == starts
  claim result.frontier.size == 1 and result.frontier[0].at == 0
  claim result.links.size == 0 and result.depths == [0]

  var sets = Set<List<State>>()
  sets.add(starts)
  Tree { sets, links: [], frontier: [Leaf { at: 0, spread: 0 }] }  // It's never ranked.
}

// Moves the frontier on by one input, leaving out the sets that can't be merged within `spare`
// more. If an input leaves just one state, which the goal accepts, it stops there and returns that
// link.
fn Tree.grow(edit self, machine: Machine, pairs: Pairs, spare: Int?, edit budget: Budget) -> Link? {
  proved require pairs.are_for(machine, pairs.goal)
    and @is_sound(pairs.goal)
    and @is_linked(machine)
  claim if succeeds { @is_linked(machine) and @keeps_sets_of(old self) }
  claim if succeeds { @is_one_deeper_than(old self) }

  // Nothing is found for free.
  claim budget.left <= old budget.left
  claim if succeeds and (result is not none or @frontier.size > 0) { budget.left < old budget.left }
  claim if succeeds and result is some(last) {
    resets(machine, pairs.goal, (old self).set(last.from), [last.input])
      and any leaf in old @frontier { leaf.at == last.from }
  }

  claim if succeeds and result is none { @is_level_after(old self, machine, pairs, spare) }

  parents = replace(edit @frontier, [])
  for parent in parents {
    invariant @grew_from(old self, machine, pairs.goal)
    invariant @is_linked(machine) and @is_one_deeper_than(old self)

    from = parent.at
    for input in 0..machine.input_count {
      invariant every done in 0..input {
        @has_tried(machine, pairs, (old self).set(from), done, spare)
      }

      link = Link { from, input }
      if @follow(machine, pairs, link, spare, edit budget) is :merged { return link }
    }
  }

  none
}

type Progress = merged | not_merged

// Adds the set that a link leads to, if it's allowed, new and worth going on from.
fn Tree.follow(
  edit self,
  machine: Machine,
  pairs: Pairs,
  link: Link,
  spare: Int?,
  edit budget: Budget,
) -> Progress {
  proved require pairs.are_for(machine, pairs.goal)
    and link.from < @sets.size
    and @is_linked(machine)
  claim if succeeds { @is_linked(machine) }
  claim if succeeds { budget.left < old budget.left } else { budget.left <= old budget.left }
  claim if succeeds and result is :merged {
    resets(machine, pairs.goal, (old self).set(link.from), [link.input])
  }

  claim if succeeds and result is :not_merged {
    @has_tried(machine, pairs, (old self).set(link.from), link.input, spare)
  }

  claim if succeeds {
    @has_no_more(old self) or @has_one_more(old self, machine, pairs.goal, link)
  }

  budget.spend(cost_of_a_set + @sets.key_at(link.from).size)
  states = image(machine, @sets.key_at(link.from), link.input) else return :not_merged
  if states is [only] and pairs.is_home(only) { return :merged }

  // A state that's alone but isn't yet home is its own pair.
  budget.spend(max(i128(states.size) * (states.size - 1) / 2, 1))
  if pairs.spread(states, spare) is some(spread) and @sets.put(states) {
    @links.push(link)
    @depths = proof_only(@depths + [@depths[link.from] + 1])
    @frontier.push(Leaf { at: @sets.size - 1, spread })
  }

  :not_merged
}

// Returns the `length` inputs that lead from the starts to the far end of a link.
fn Tree.inputs_through(
  self,
  machine: Machine,
  goal: Goal,
  last: Link,
  length: Size,
) -> List<Input> {
  proved require @is_linked(machine) and last.from < @sets.size and @depth(last.from) == length - 1
  proved require resets(machine, goal, @set(last.from), [last.input])
  claim result.size == length and resets(machine, goal, @set(0), result)

  var inputs = List.filled(length, last.input), link = last
  for step in reverse 0..length - 1 {
    invariant inputs.size == length and link.from < @sets.size and @depth(link.from) == step

    // The inputs that are filled in so far reset the set that they start from.
    invariant resets(machine, goal, @set(link.from), inputs[step..])

    spec after = @set(link.from)
    link = @links[link.from - 1]
    inputs[step] = link.input

    // A link's input, followed by a reset of the set that it leads to, resets the set before it.
    proof reset_before(machine, goal, @set(link.from), link.input, after, inputs[step + 1..])
  }

  inputs
}

// Effort is counted in lookups of a move or a distance. Making, hashing and storing a set takes
// about as long as this many.
const cost_of_a_set = 200

type Budget { left: Size }
data OutOfEffort {}

fn Budget.spend(edit self, cost: i128) {
  require cost > 0
  claim @left == if succeeds { old @left - cost } else { old @left }

  if cost > @left { fail OutOfEffort {} }
  @left -= Int(cost)
}
