// Finds a sequence that ends in a home. It first does what a caller would do by hand, which is to
// reset the machine anywhere and walk home from there, and then searches for something shorter.

import ./anywhere { reset_anywhere }
import ./goal { Goal }
import ./machine { Input, Machine, State, broken, confined, image, is_ascending }
import ./merging {
  Sequence, can_join, can_reset, can_reset_at_once, has_no_traps, in_two_parts, joins, needs,
  no_traps_anywhere, resets, same_in_whole, stays_broken, stays_in_table,
}
import ./pairs { Pairs }
import ./quick { quick_answer }
import ./repeating { repeating_answer }
import ./safe { safe_answer }
import ./search { Finding, improve, shorter, works_if_any }

// `pairs` are for ending anywhere, and `home_pairs` say where the homes are. Each of the two
// searches gets all of the effort, so the first finds just what it would without homes.
pub fn lead_home(
  machine: Machine,
  pairs: Pairs,
  home_pairs: Pairs,
  starts: [State],
  effort: Size,
) -> Finding {
  proved require pairs.are_for(machine, :anywhere) and is_question(machine, home_pairs, starts)
  claim result.is_true_of(machine, home_pairs.goal, starts)
  claim if starts.size == 1 { result.is_finished }
  claim if can_reset_at_once(machine, home_pairs.goal, starts) {
    result.inputs is some(inputs) and inputs.size <= 1
  }

  claim if has_no_traps(machine, home_pairs.goal) { result.inputs is not none }

  // It's never worse than by hand, and if every state is a home it's just the same.
  spec without_homes = reset_anywhere(machine, pairs, starts, effort)
  claim matches_by_hand(machine, home_pairs.goal, starts[0], without_homes.inputs, result.inputs)
  claim if home_pairs.goal.accepts_all_of(machine) { result == without_homes }

  // An effort of 0 gives the quick answer, and no effort gives a longer one.
  claim if starts.size > 1 and not home_pairs.goal.accepts_all_of(machine) {
    at_once = quick_home_answer(machine, home_pairs, starts, quick_answer(machine, pairs, starts))
    result.is_no_worse_than(at_once) and (effort > 0 or result.inputs?.size == at_once?.size)
  }

  proof no_traps_anywhere(machine, home_pairs.goal)

  // A second search could do better than the first, and the answer has to be the same.
  if is_every_state_home(machine, home_pairs) {
    return reset_anywhere(machine, pairs, starts, effort)
  }

  quick = quick_answer(machine, pairs, starts)
  anywhere = improve(machine, pairs, starts, quick, effort)

  proof if anywhere.inputs is some(inputs) {
    stays_in_table(machine, starts[0], inputs)
    spec end = machine.run(starts[0], inputs)
    prove if has_no_traps(machine, home_pairs.goal) { can_join(machine, home_pairs.goal, end, end) }
  }

  proof bounds_every_goal(machine, home_pairs.goal, starts, anywhere)

  // The first search's sequence is the shorter, but it may end farther from home.
  quick_home = quick_home_answer(machine, home_pairs, starts, quick)
  is_stuck_short_of_home = quick_home is none
  known = shorter(quick_home, then_home(machine, home_pairs, starts, anywhere.inputs))

  if is_unbeatable(known, anywhere) { return Finding { inputs: known, is_finished: true } }

  finding = improve(machine, home_pairs, starts, known, effort)
  if finding.is_finished { return finding }

  var best = shorter(take finding.inputs, repeating_answer(machine, home_pairs, starts))

  // Which inputs are safe only depends on the homes if some state has no way to them.
  if is_stuck_short_of_home and has_dead_ends(machine, home_pairs) {
    safe = safe_answer(machine, home_pairs, starts, best?.size)
    best = shorter(best, then_home(machine, home_pairs, starts, safe))
  }

  if quick is none {
    safe = safe_answer(machine, pairs, starts, best?.size)
    best = shorter(best, then_home(machine, home_pairs, starts, safe))
  }

  Finding { is_finished: is_unbeatable(best, anywhere), inputs: best }
}

// What can't be done at all, or in fewer inputs, can't be done in a home either.
fn is_unbeatable(inputs: List<Input>?, anywhere: Finding) -> Bool {
  anywhere.is_finished and inputs?.size == anywhere.inputs?.size
}

fn has_dead_ends(machine: Machine, home_pairs: Pairs) -> Bool {
  proved require home_pairs.are_for(machine, home_pairs.goal)

  machine.states().any(state => not home_pairs.has_way_home(state))
}

fn is_every_state_home(machine: Machine, home_pairs: Pairs) -> Bool {
  proved require home_pairs.are_for(machine, home_pairs.goal)
  claim result == home_pairs.goal.accepts_all_of(machine)

  for state in 0..machine.state_count {
    if not home_pairs.is_home(state) { return false }
  }

  true
}

// Returns the sequence that an effort of 0 gives. `quick` is the quick answer without homes.
pub fn quick_home_answer(
  machine: Machine,
  home_pairs: Pairs,
  starts: [State],
  quick: List<Input>?,
) -> List<Input>? {
  proved require is_question(machine, home_pairs, starts)
    and works_if_any(machine, :anywhere, starts, quick)
  claim works_if_any(machine, home_pairs.goal, starts, result)
  claim if then_home(machine, home_pairs, starts, quick) is some(by_hand) {
    result is some(inputs) and inputs.size <= by_hand.size
  }

  claim if can_reset_at_once(machine, home_pairs.goal, starts) {
    result is some(inputs) and inputs.size <= 1
  }

  shorter(then_home(machine, home_pairs, starts, quick), home_at_once(machine, home_pairs, starts))
    else avoiding_dead_ends(machine, home_pairs, starts)
}

// The quickest reset may be to sweep everything into a scrap bin. This looks for another, which
// keeps to the states that have a way home. It takes a table of pairs of its own.
fn avoiding_dead_ends(machine: Machine, home_pairs: Pairs, starts: [State]) -> List<Input>? {
  proved require is_question(machine, home_pairs, starts)
  claim works_if_any(machine, home_pairs.goal, starts, result)

  if not has_dead_ends(machine, home_pairs) { return none }

  careful = confined(machine, machine.states().map(state => home_pairs.has_way_home(state)))
  inputs = try quick_answer(careful, Pairs.of(careful), starts)
  prove every start in starts { machine.run(start, inputs) == careful.run(start, inputs) } by {
    same_in_whole(careful, machine, start, inputs)
  }

  then_home(machine, home_pairs, starts, inputs)
}

// Finds one input that takes all of the starts to the same home.
fn home_at_once(machine: Machine, home_pairs: Pairs, starts: [State]) -> List<Input>? {
  proved require is_question(machine, home_pairs, starts)
  claim works_if_any(machine, home_pairs.goal, starts, result)
  claim if can_reset_at_once(machine, home_pairs.goal, starts) { result?.size == 1 }

  for input in 0..machine.input_count {
    invariant every done in 0..input { not resets(machine, home_pairs.goal, starts, [done]) }

    prove if image(machine, starts, input) is some(after) and after.size > 1 {
      after[0] != after[1]
    }

    if image(machine, starts, input) is some([only]) and home_pairs.is_home(only) { return [input] }
  }

  none
}

// Follows a reset of the starts with the shortest way home from where it ends, if there is one.
fn then_home(
  machine: Machine,
  home_pairs: Pairs,
  starts: [State],
  reset: List<Input>?,
) -> List<Input>? {
  proved require is_question(machine, home_pairs, starts)
    and works_if_any(machine, :anywhere, starts, reset)
  claim works_if_any(machine, home_pairs.goal, starts, result)
  claim matches_by_hand(machine, home_pairs.goal, starts[0], reset, result)

  inputs = try reset
  var state = starts[0]
  for step, input in inputs {
    invariant machine.has_states([state])
      and machine.run(state, inputs[step..]) == machine.run(starts[0], inputs)

    proof stays_broken(machine, inputs[step + 1..])
    state = machine.next(state, input) else never
  }

  rest = try home_pairs.way_home(machine, state)
  prove every start in starts {
    machine.run(start, inputs + rest) == machine.run(state, rest)
  } by {
    in_two_parts(machine, start, inputs, rest)
  }

  inputs + rest
}

spec fn is_question(machine: Machine, home_pairs: Pairs, starts: [Int]) -> Bool {
  home_pairs.are_for(machine, home_pairs.goal)
    and starts.size > 0
    and machine.has_states(starts)
    and is_ascending(starts)
}

// Whether `found` is no longer than the reset followed by any way home from where that ends.
pub spec fn matches_by_hand(
  machine: Machine,
  goal: Goal,
  start: Int,
  reset: List<Int>?,
  found: List<Int>?,
) -> Bool {
  first = reset else return true
  end = machine.run(start, first)
  every rest: Sequence {
    if joins(machine, goal, end, end, rest.inputs) {
      found is some(inputs) and inputs.size <= first.size + rest.inputs.size
    }
  }
}

// A sequence that ends in a home also ends somewhere, so a finished search has ruled it out too.
proof fn bounds_every_goal(machine: Machine, goal: Goal, starts: [Int], anywhere: Finding) {
  require anywhere.is_true_of(machine, :anywhere, starts), machine.has_states(starts)
  claim if goal.accepts_all_of(machine) { anywhere.is_true_of(machine, goal, starts) }
  claim if anywhere.is_finished {
    match anywhere.inputs {
      some(inputs) => needs(machine, goal, starts, inputs.size)
      none => not can_reset(machine, goal, starts)
    }
  }

  if anywhere.inputs is some(inputs) {
    prove every start in starts { broken <= machine.run(start, inputs) < machine.state_count } by {
      stays_in_table(machine, start, inputs)
    }
  }
}
