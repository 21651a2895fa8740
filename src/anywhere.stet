// Finds a sequence that may end in any state. It keeps the shortest of these, or the earliest if
// they're equally long:
//
// 1. The quick answer, which gives the search a length to beat.
// 2. What the search finds. If it finishes, nothing more is tried.
// 3. Repeating one input, which a search that ran out of effort can miss.
// 4. The safe inputs' answer, if the quick answer got stuck.

import ./finding { Finding, improves_on, least, shorter }
import ./goal { Goal }
import ./haven { are_in_a_haven }
import ./machine { Input, Machine, State }
import ./merging { have_ways_home }
import ./pairs { Pairs, is_question }
import ./quick { quick_answer }
import ./repeating { matches_repeating, merges_by_repeating, repeating_answer }
import ./safe { can_reset_safely, safe_answer, safe_sequence }
import ./search { improve }

pub fn reset_anywhere(machine: Machine, pairs: Pairs, starts: [State], effort: Size) -> Finding {
  proved require is_question(machine, pairs, starts) and pairs.goal is :anywhere
  claim result.is_true_of(machine, :anywhere, starts)
  claim misses_no_easy_plan(result, machine, :anywhere, starts)
  claim if are_in_a_haven(machine, starts) { result.inputs is not none }
  claim improves_on(
    result.inputs?.size,
    result.is_finished,
    length_at_effort_0(machine, pairs, starts),
    effort,
  )

  // The sequence is the search's, or else it repeats one input, or else it's the safe answer.
  claim if result.inputs is some(inputs) {
    quick = quick_answer(machine, pairs, starts)
    inputs == improve(machine, pairs, starts, quick, effort).inputs
      or merges_by_repeating(machine, starts, inputs, inputs.size)
      or (quick is none and inputs == safe_sequence(machine, pairs, starts))
  }

  first = first_search(machine, pairs, starts, effort)
  if first.finding.is_finished { return take first.finding }

  var best = shorter(take first.finding.inputs, repeating_answer(machine, pairs, starts))

  // The safe answer can be very long, so it waits until there may be a length to beat.
  if first.is_stuck {
    best = shorter(best, safe_answer(machine, pairs, starts, best?.size))
  }

  Finding { inputs: best, is_finished: false }
}

// What steps 1 and 2 give. A question with homes begins with them too.
pub data FirstSearch {
  // Whether there was no quick answer.
  is_stuck: Bool,
  // A copy of the quick answer, but only on request, since it can be most of a call's memory.
  quick: List<Input>?,
  finding: Finding,
}

pub fn first_search(
  machine: Machine,
  pairs: Pairs,
  starts: [State],
  effort: Size,
  copy_quick: Bool = false,
) -> FirstSearch {
  proved require is_question(machine, pairs, starts) and pairs.goal is :anywhere

  quick = quick_answer(machine, pairs, starts)
  FirstSearch {
    is_stuck: quick is none,
    quick: if copy_quick { quick } else { none },
    finding: improve(machine, pairs, starts, quick, effort),
  }
}

// What's found at any effort: a single start's shortest way, a plan if safe inputs give one, and
// one that's no longer than repeating an input.
pub spec fn misses_no_easy_plan(
  finding: Finding,
  machine: Machine,
  goal: Goal,
  starts: [Int],
) -> Bool {
  safe_is_enough = can_reset_safely(machine, goal) and have_ways_home(machine, goal, starts)
  (starts.size > 1 or finding.is_finished)
    and (not safe_is_enough or finding.inputs is not none)
    and matches_repeating(machine, goal, starts, finding.inputs?.size)
}

// How many inputs an effort of 0 gives.
pub spec fn length_at_effort_0(machine: Machine, pairs: Pairs, starts: [Int]) -> Int? {
  opaque

  require is_question(machine, pairs, starts) and pairs.goal is :anywhere

  if starts.size <= 1 { return 0 }
  quick = quick_answer(machine, pairs, starts) else safe_sequence(machine, pairs, starts)
  least(quick?.size, repeating_answer(machine, pairs, starts)?.size)
}
