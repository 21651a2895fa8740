// Finds a sequence that ends in a home. It first does what a caller would do by hand, which is to
// reset the machine anywhere and walk home from there, and then searches for something shorter.

import ./machine { Input, Machine, State, confined, image, is_ascending }
import ./pairs { Pairs }
import ./quick { quick_answer }
import ./search { Finding, improve }

// `pairs` are for ending anywhere, and `home_pairs` say where the homes are. Each of the two
// searches gets all of the effort, so the first finds just what it would without homes.
pub fn lead_home(
  machine: Machine,
  pairs: Pairs,
  home_pairs: Pairs,
  starts: [State],
  effort: Size,
) -> Finding {
  proved require pairs.are_for(machine, :anywhere) and home_pairs.are_for(machine, home_pairs.goal)
  proved require starts.size > 0 and machine.has_states(starts) and is_ascending(starts)

  quick = quick_answer(machine, pairs, starts)
  anywhere = improve(machine, pairs, starts, quick, effort)

  // A second search could do better than the first, and the answer has to be the same.
  if machine.states().all(state => home_pairs.is_home(state)) { return anywhere }

  // The first search's sequence is the shorter, but it may end farther from home.
  known = shorter(
    quick_home_answer(machine, home_pairs, starts, quick),
    then_home(machine, home_pairs, starts, anywhere.inputs),
  )

  // What can't be done at all, or in fewer inputs, can't be done in a home either.
  if anywhere.is_finished and known?.size == anywhere.inputs?.size {
    return Finding { inputs: known, is_finished: true }
  }

  improve(machine, home_pairs, starts, known, effort)
}

// Returns the sequence that an effort of 0 gives. `quick` is the quick answer without homes.
fn quick_home_answer(
  machine: Machine,
  home_pairs: Pairs,
  starts: [State],
  quick: List<Input>?,
) -> List<Input>? {
  shorter(then_home(machine, home_pairs, starts, quick), home_at_once(machine, home_pairs, starts))
    else avoiding_dead_ends(machine, home_pairs, starts)
}

// The quickest reset may be to sweep everything into a scrap bin. This looks for another, which
// keeps to the states that have a way home. It takes a table of pairs of its own.
fn avoiding_dead_ends(machine: Machine, home_pairs: Pairs, starts: [State]) -> List<Input>? {
  has_way_home = machine.states().map(state => home_pairs.distance(state, state) is not none)
  if not has_way_home.has(false) { return none }

  careful = confined(machine, has_way_home)
  then_home(machine, home_pairs, starts, quick_answer(careful, Pairs.of(careful), starts))
}

// Finds one input that takes all of the starts to the same home.
fn home_at_once(machine: Machine, home_pairs: Pairs, starts: [State]) -> List<Input>? {
  for input in 0..machine.input_count {
    if image(machine, starts, input) is some([only]) and home_pairs.is_home(only) { return [input] }
  }

  none
}

// Follows a reset of the starts with the shortest way home from where it ends, if there is one.
fn then_home(
  machine: Machine,
  home_pairs: Pairs,
  starts: [State],
  reset: List<Input>?,
) -> List<Input>? {
  inputs = try reset
  var state = starts[0]
  for input in inputs { state = machine.next(state, input) else never }
  inputs + try home_pairs.way_home(machine, state)
}

fn shorter(take a: List<Input>?, take b: List<Input>?) -> List<Input>? {
  if a is some(first) and b is some(second) and second.size < first.size { b } else { a else b }
}
