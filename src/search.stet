// Searches sets of states, breadth first, for a shorter sequence than the best that's known.
//
// A search of every set gives nothing until it finishes, and on a large machine it never does. So
// half of the effort goes to sweeps that keep only the most promising sets at each length, each
// wider than the last. The search is finished by the first sweep that has room for every set.

import ./machine { Input, Machine, State, image }
import ./pairs { Pairs }

// How many times wider each sweep is than the last.
const widening = 4

// The best sequence that's known. If the search is finished, there's none shorter, and if it's
// finished with no sequence, there's none at all.
pub data Finding { inputs: List<Input>?, is_finished: Bool }

// Looks for a sequence that merges a set of states in fewer inputs than `known` does.
pub fn improve(
  machine: Machine,
  pairs: Pairs,
  starts: [State],
  take known: List<Input>?,
  effort: Size,
) -> Finding {
  if starts.size <= 1 { return Finding { inputs: [], is_finished: true } }

  var best = Finding { inputs: known, is_finished: false }
  var budget = Budget { left: effort / 2 }, width = 1
  loop {
    best = sweep(machine, pairs, starts, best.inputs, width, edit budget) catch _ { break }
    if best.is_finished { return best }
    width *= widening
  }

  // A narrow sweep can wander for as long as it's allowed, and miss a short sequence. So the other
  // half is kept for a sweep that drops nothing.
  budget = Budget { left: effort - effort / 2 }
  sweep(machine, pairs, starts, best.inputs, Int.max_value(), edit budget) catch _ { best }
}

// Looks for a sequence that merges two or more states in fewer inputs than `known` does. It's only
// finished if `width` never made it drop a set.
fn sweep(
  machine: Machine,
  pairs: Pairs,
  starts: [State],
  known: List<Input>?,
  width: Int,
  edit budget: Budget,
) -> Finding fails OutOfEffort {
  to_beat = known?.size else Int.max_value()
  var tree = Tree(starts), is_finished = true
  for length in 1..to_beat {
    if tree.grow(machine, pairs, to_beat - 1 - length, edit budget) is some(last) {
      return Finding { inputs: tree.inputs_through(last), is_finished }
    }

    if tree.frontier.is_empty() { break }
    if tree.frontier.size > width {
      tree.frontier.sort_by_int(leaf => leaf.spread)
      tree.frontier.truncate(width)
      is_finished = false
    }
  }

  Finding { inputs: copy known, is_finished }
}

// The sets that a sweep has reached, each of which is known by its position in `sets`.
type Tree {
  sets: Set<List<State>>,
  // How each set was first reached, apart from the starts, so `links[at - 1]` leads to set `at`.
  links: List<Link>,
  // The sets that are still to be tried with each input.
  frontier: List<Leaf>,
}

data Link { from: Size, input: Input }
data Leaf { at: Size, spread: Int }

fn Tree.new(starts: [State]) -> Tree {
  var sets = Set<List<State>>()
  sets.add(starts)
  Tree { sets, links: [], frontier: [Leaf { at: 0, spread: 0 }] }  // It's never ranked.
}

// Moves the frontier on by one input, leaving out the sets that can't be merged within `spare`
// more. If an input leaves just one state, it stops there and returns that link.
fn Tree.grow(edit self, machine: Machine, pairs: Pairs, spare: Int, edit budget: Budget) -> Link? {
  parents = replace(edit @frontier, [])
  for parent in parents {
    from = parent.at
    for input in 0..machine.input_count {
      budget.spend(cost_of_a_set + @sets.key_at(from).size)
      states = image(machine, @sets.key_at(from), input) else continue
      if states.size <= 1 { return Link { from, input } }

      budget.spend(states.size * (states.size - 1) / 2)
      spread = pairs.spread(states, spare) else continue
      if @sets.put(states) {
        @links.push(Link { from, input })
        @frontier.push(Leaf { at: @links.size, spread })
      }
    }
  }

  none
}

// Returns the inputs that lead from the starts to the far end of a link.
fn Tree.inputs_through(self, last: Link) -> List<Input> {
  var inputs: List<Input> = [last.input], at = last.from
  while at > 0 {
    inputs.push(@links[at - 1].input)
    at = @links[at - 1].from
  }

  inputs.reverse()
  inputs
}

// Effort is counted in lookups of a move or a distance. Making, hashing and storing a set takes
// about as long as this many.
const cost_of_a_set = 200

type Budget { left: Size }
data OutOfEffort {}

fn Budget.spend(edit self, cost: Size) {
  if cost > @left { fail OutOfEffort {} }
  @left -= cost
}
