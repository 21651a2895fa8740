// Finds a sequence that ends in a home. It keeps the shortest of these, or the earliest if they're
// equally long. Each one that merges the starts elsewhere is followed by the shortest way home.
//
// 1. The quick answer without homes, or one input that leads straight home. If neither gets there,
//    it's a quick answer that keeps out of dead ends.
// 2. What the search without homes finds.
// 3. What a second search finds, which has to end in a home. If it finishes, nothing more is tried.
// 4. Repeating one input, which a search that ran out of effort can miss.
// 5. The inputs that are safe for these homes, if step 1 gave nothing and there are dead ends.
// 6. The inputs that are safe without homes, if the quick answer got stuck.
//
// The last three come after the search because they're only worth their cost if it doesn't finish.
// Steps 1, 2, 4 and 6 cover all that `reset_anywhere` tries, so a caller can't do better by taking
// its plan and going home by hand.

part proofs/homeward

import ./anywhere { first_search, length_at_effort_0, misses_no_easy_plan, reset_anywhere }
import ./finding { Finding, improves_on, is_at_most, least, shorter, works_if_any }
import ./goal { Goal }
import ./machine {
  Input, Machine, State, broken, confined, image, in_two_parts, stays_broken, stays_in_table,
}
import ./merging {
  Sequence, anywhere_is_home, can_join, can_join_all, can_reset, has_way_home, leads_home, needs,
  resets,
}
import ./pairs { Pairs, is_question }
import ./quick { quick_answer }
import ./repeating { matches_repeating, merges_by_repeating, repeating_answer }
import ./restricted { Restricted }
import ./safe { can_reset_safely, reset_if_safe, safe_answer, safe_sequence }
import ./search { improve }

// `pairs` are for ending anywhere, and `home_pairs` say where the homes are. Each of the two
// searches gets all of the effort, so the first finds just what it would without homes.
pub fn lead_home(
  machine: Machine,
  pairs: Pairs,
  home_pairs: Pairs,
  starts: [State],
  effort: Size,
) -> Finding {
  spec goal = home_pairs.goal

  proved require pairs.are_for(machine, :anywhere) and is_question(machine, home_pairs, starts)
  claim result.is_true_of(machine, goal, starts)
  claim misses_no_easy_plan(result, machine, goal, starts)

  // It's never worse than by hand, and if every state is a home it's just the same.
  claim if reset_anywhere(machine, pairs, starts, effort) returns without_homes {
    matches_by_hand(machine, goal, starts[0], without_homes.inputs, result.inputs)
      and (not goal.accepts_all_of(machine) or result == without_homes)
  }

  claim improves_on(
    result.inputs?.size,
    result.is_finished,
    home_length_at_effort_0(machine, pairs, home_pairs, starts),
    effort,
  )

  proof safe_anywhere(machine, goal)

  // A second search could do better than the first, and the answer has to be the same.
  if is_every_state_home(machine, home_pairs) {
    finding = reset_anywhere(machine, pairs, starts, effort)
    proof bounds_every_goal(machine, goal, starts, finding)
    return finding
  }

  // Steps 1 to 3.
  first = first_search(machine, pairs, starts, effort, copy_quick: true)
  quick_home = quick_home_answer(machine, home_pairs, starts, first.quick)
  is_stuck_short_of_home = quick_home is none
  finding = search_home(machine, home_pairs, starts, quick_home, first.finding, effort)
  proof reset_if_safe(machine, goal, starts)
  if finding.is_finished { return finding }

  // Step 4.
  var best = shorter(take finding.inputs, repeating_answer(machine, home_pairs, starts))

  // Step 5. With no dead ends, the same inputs are safe as in step 6.
  if is_stuck_short_of_home and has_dead_ends(machine, home_pairs) {
    safe_for_homes = safe_answer(machine, home_pairs, starts, to_beat: best?.size)
    best = shorter(best, then_home(machine, home_pairs, starts, safe_for_homes))
  }

  // Step 6.
  if first.is_stuck {
    proof anywhere_is_home(machine)
    safe_without_homes = safe_answer(machine, pairs, starts, to_beat: best?.size)
    best = shorter(best, then_home(machine, home_pairs, starts, safe_without_homes))
  }

  proof bounds_every_goal(machine, goal, starts, first.finding)
  proof if reset_anywhere(machine, pairs, starts, effort) returns without_homes {
    repeating_by_hand(machine, goal, starts, without_homes.inputs, best)
  }

  Finding { is_finished: is_unbeatable(best, first.finding), inputs: best }
}

// Searches for something shorter than both `quick_home` and going home from where `anywhere` ends.
fn search_home(
  machine: Machine,
  home_pairs: Pairs,
  starts: [State],
  take quick_home: List<Input>?,
  anywhere: Finding,
  effort: Size,
) -> Finding {
  spec goal = home_pairs.goal

  proved require is_question(machine, home_pairs, starts)
    and works_if_any(machine, goal, starts, quick_home)
    and anywhere.is_true_of(machine, :anywhere, starts)
  claim result.is_true_of(machine, goal, starts)
  claim if starts.size == 1 { result.is_finished }
  claim matches_by_hand(machine, goal, starts[0], anywhere.inputs, result.inputs)
  claim if has_no_dead_ends(machine, goal) and anywhere.inputs is not none {
    result.inputs is not none
  }

  spec to_beat =
    least((old quick_home)?.size, length_then_home(machine, home_pairs, starts[0], anywhere.inputs))
  claim is_at_most(result.inputs?.size, to_beat)
  claim if effort == 0 and starts.size > 1 { result.inputs?.size == to_beat }

  proof bounds_every_goal(machine, goal, starts, anywhere)

  // The first search's sequence is the shorter, but it may end farther from home.
  known = shorter(quick_home, then_home(machine, home_pairs, starts, anywhere.inputs))
  if is_unbeatable(known, anywhere) { return Finding { inputs: known, is_finished: true } }
  improve(machine, home_pairs, starts, known, effort)
}

// What can't be done at all, or in fewer inputs, can't be done in a home either.
fn is_unbeatable(inputs: List<Input>?, anywhere: Finding) -> Bool {
  anywhere.is_finished and inputs?.size == anywhere.inputs?.size
}

fn has_dead_ends(machine: Machine, home_pairs: Pairs) -> Bool {
  proved require home_pairs.are_for(machine, home_pairs.goal)
  claim result == not has_no_dead_ends(machine, home_pairs.goal)

  machine.states().any(state => not home_pairs.has_way_home(state))
}

fn is_every_state_home(machine: Machine, home_pairs: Pairs) -> Bool {
  proved require home_pairs.are_for(machine, home_pairs.goal)
  claim result == home_pairs.goal.accepts_all_of(machine)

  for state in 0..machine.state_count {
    if not home_pairs.is_home(state) { return false }
  }

  true
}

// Returns the sequence that the search for a home starts from. `quick` is the quick answer without
// homes.
fn quick_home_answer(
  machine: Machine,
  home_pairs: Pairs,
  starts: [State],
  quick: List<Input>?,
) -> List<Input>? {
  proved require is_question(machine, home_pairs, starts)
    and works_if_any(machine, :anywhere, starts, quick)
  claim works_if_any(machine, home_pairs.goal, starts, result)
  claim is_at_most(result?.size, length_then_home(machine, home_pairs, starts[0], quick))

  shorter(then_home(machine, home_pairs, starts, quick), home_at_once(machine, home_pairs, starts))
    else avoiding_dead_ends(machine, home_pairs, starts)
}

// The quickest reset may be to sweep everything into a scrap bin. This looks for another, which
// keeps to the states that have a way home. It takes a table of pairs of its own.
fn avoiding_dead_ends(machine: Machine, home_pairs: Pairs, starts: [State]) -> List<Input>? {
  proved require is_question(machine, home_pairs, starts)
  claim works_if_any(machine, home_pairs.goal, starts, result)

  if not has_dead_ends(machine, home_pairs) { return none }

  careful = confined(machine, machine.states().map(state => home_pairs.has_way_home(state)))
  reset = Restricted(machine, careful).answer(starts)
  then_home(machine, home_pairs, starts, reset)
}

// Finds one input that takes all of the starts to the same home. Repeating would find it too, but
// it has to be known before the search to be called shortest at any effort.
fn home_at_once(machine: Machine, home_pairs: Pairs, starts: [State]) -> List<Input>? {
  proved require is_question(machine, home_pairs, starts)
  claim works_if_any(machine, home_pairs.goal, starts, result)

  for input in 0..machine.input_count {
    if image(machine, starts, input) is some([only]) and home_pairs.is_home(only) { return [input] }
  }

  none
}

// Follows a reset of the starts with the shortest way home from where it ends, if there is one.
fn then_home(
  machine: Machine,
  home_pairs: Pairs,
  starts: [State],
  reset: List<Input>?,
) -> List<Input>? {
  proved require is_question(machine, home_pairs, starts)
    and works_if_any(machine, :anywhere, starts, reset)
  claim works_if_any(machine, home_pairs.goal, starts, result)
  claim matches_by_hand(machine, home_pairs.goal, starts[0], reset, result)
  claim result?.size == length_then_home(machine, home_pairs, starts[0], reset)
  claim if has_no_dead_ends(machine, home_pairs.goal) and reset is not none { result is not none }

  inputs = try reset
  var state = starts[0]
  for step, input in inputs {
    invariant machine.has_states([state])
      and machine.run(state, inputs[step..]) == machine.run(starts[0], inputs)

    proof stays_broken(machine, inputs[step + 1..])
    state = machine.next(state, input) else never
  }

  rest = try home_pairs.way_home(machine, state)
  prove every start in starts {
    machine.run(start, inputs + rest) == machine.run(state, rest)
  } by {
    in_two_parts(machine, start, inputs, rest)
  }

  inputs + rest
}

// A dead end is a state that has no way home, such as a scrap bin.
spec fn has_no_dead_ends(machine: Machine, goal: Goal) -> Bool {
  every state in 0..machine.state_count { has_way_home(machine, goal, state) }
}

// How many inputs an effort of 0 gives.
pub spec fn home_length_at_effort_0(
  machine: Machine,
  pairs: Pairs,
  home_pairs: Pairs,
  starts: [Int],
) -> Int? {
  opaque

  require pairs.are_for(machine, :anywhere) and is_question(machine, home_pairs, starts)

  if starts.size == 1 or home_pairs.goal.accepts_all_of(machine) {
    return length_at_effort_0(machine, pairs, starts)
  }

  quick = quick_answer(machine, pairs, starts)
  quick_home = quick_home_answer(machine, home_pairs, starts, quick)
  var length = least(quick_home?.size, repeating_answer(machine, home_pairs, starts)?.size)
  if quick_home is none and not has_no_dead_ends(machine, home_pairs.goal) {
    length = least(
      length,
      length_then_home(machine, home_pairs, starts[0], safe_sequence(machine, home_pairs, starts)),
    )
  }

  if quick is none {
    length = least(
      length,
      length_then_home(machine, home_pairs, starts[0], safe_sequence(machine, pairs, starts)),
    )
  }

  length
}

// How many inputs the reset has together with the shortest way home from where it ends.
spec fn length_then_home(
  machine: Machine,
  home_pairs: Pairs,
  start: Int,
  reset: List<Int>?,
) -> Int? {
  first = try reset
  home_pairs.length_home(first.size, machine.run(start, first))
}

// Whether `length` is no worse than taking `count` inputs to `end`, and any way home from there.
pub spec fn is_no_worse_than_by_hand(
  machine: Machine,
  goal: Goal,
  count: Int,
  end: Int,
  length: Int?,
) -> Bool {
  every rest: Sequence {
    if leads_home(machine, goal, end, rest.inputs) { is_at_most(length, count + rest.inputs.size) }
  }
}

// The same, for the sequence that was found and a reset that may end anywhere, if there is one.
pub spec fn matches_by_hand(
  machine: Machine,
  goal: Goal,
  start: Int,
  reset: List<Int>?,
  found: List<Int>?,
) -> Bool {
  first = reset else return true
  is_no_worse_than_by_hand(machine, goal, first.size, machine.run(start, first), found?.size)
}
