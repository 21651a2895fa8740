// Searches sets of states, breadth first, for a shorter sequence than the best that's known.

import ./machine { Input, Machine, State, image }
import ./pairs { Pairs }

// The best sequence that's known. If the search is finished, there's none shorter, and if it's
// finished with no sequence, there's none at all.
pub data Finding { inputs: List<Input>?, is_finished: Bool }

// Looks for a sequence that merges a set of states in fewer inputs than `known` does.
pub fn improve(
  machine: Machine,
  pairs: Pairs,
  starts: [State],
  take known: List<Input>?,
  effort: Size,
) -> Finding {
  if starts.size <= 1 { return Finding { inputs: [], is_finished: true } }

  var budget = Budget { left: effort }
  found = sweep(machine, pairs, starts, known?.size else Int.max_value(), edit budget) catch _ {
    return Finding { inputs: known, is_finished: false }
  }

  Finding { inputs: found else known, is_finished: true }
}

// Looks for a sequence of fewer than `to_beat` inputs that merges two or more states.
fn sweep(
  machine: Machine,
  pairs: Pairs,
  starts: [State],
  to_beat: Int,
  edit budget: Budget,
) -> List<Input>? {
  var tree = Tree(starts)
  for length in 1..to_beat {
    if tree.grow(machine, pairs, to_beat - 1 - length, edit budget) is some(last) {
      return tree.inputs_through(last)
    }

    if tree.frontier.is_empty() { break }
  }

  none
}

// The sets that a sweep has reached, each of which is known by its position in `sets`.
type Tree {
  sets: Set<List<State>>,
  // How each set was first reached, apart from the starts, so `links[at - 1]` leads to set `at`.
  links: List<Link>,
  // The sets that are still to be tried with each input.
  frontier: List<Size>,
}

data Link { from: Size, input: Input }

fn Tree.new(starts: [State]) -> Tree {
  var sets = Set<List<State>>()
  sets.add(starts)
  Tree { sets, links: [], frontier: [0] }
}

// Moves the frontier on by one input, leaving out the sets that can't be merged within `spare`
// more. If an input leaves just one state, it stops there and returns that link.
fn Tree.grow(edit self, machine: Machine, pairs: Pairs, spare: Int, edit budget: Budget) -> Link? {
  parents = replace(edit @frontier, [])
  for from in parents {
    for input in 0..machine.input_count {
      budget.spend(cost_of_a_set + @sets.key_at(from).size)
      states = image(machine, @sets.key_at(from), input) else continue
      if states.size <= 1 { return Link { from, input } }

      budget.spend(states.size * (states.size - 1) / 2)
      if pairs.are_within(states, spare) and @sets.put(states) {
        @links.push(Link { from, input })
        @frontier.push(@links.size)
      }
    }
  }

  none
}

// Returns the inputs that lead from the starts to the far end of a link.
fn Tree.inputs_through(self, last: Link) -> List<Input> {
  var inputs: List<Input> = [last.input], at = last.from
  while at > 0 {
    inputs.push(@links[at - 1].input)
    at = @links[at - 1].from
  }

  inputs.reverse()
  inputs
}

// Effort is counted in lookups of a move or a distance. Making, hashing and storing a set takes
// about as long as this many.
const cost_of_a_set = 200

type Budget { left: Size }
data OutOfEffort {}

fn Budget.spend(edit self, cost: Size) {
  if cost > @left { fail OutOfEffort {} }
  @left -= cost
}
