// Builds a quick answer from the safe inputs alone. An input is safe if, in every state that has a
// way home, it's allowed and leads to a state that has a way home.
//
// Any other input can make a pair look near, by a merge that a third state forbids or doesn't
// survive. The quick answer may get stuck on those, though it never needed that input.

part proofs/safe

import ./goal { Goal }
import ./haven { Haven, are_in_a_haven, in_this_haven }
import ./machine { Input, Machine, State, broken, stays_broken, with_only_inputs }
import ./merging {
  Sequence, can_join_all, can_reset, has_way_home, have_ways_home, joins, no_way_from_broken,
  resets,
}
import ./pairs { Pairs, is_question, max_states_that_fit, too_large }
import ./quick { if_under, quick_sequence }
import ./restricted { Restricted }

// Whether, in every state that has a way home, the input is allowed and leads to one that has too.
pub spec fn is_safe(machine: Machine, goal: Goal, input: Int) -> Bool {
  every state in 0..machine.state_count {
    if has_way_home(machine, goal, state) {
      has_way_home(machine, goal, machine.step(state, input))
    }
  }
}

// Whether the inputs are all safe, and reset all the states that have a way home.
pub spec fn resets_safely(machine: Machine, goal: Goal, inputs: [Int]) -> Bool {
  (every input in inputs { is_safe(machine, goal, input) }) and every a in 0..machine.state_count {
    every b in 0..machine.state_count {
      if has_way_home(machine, goal, a) and has_way_home(machine, goal, b) {
        joins(machine, goal, a, b, inputs)
      }
    }
  }
}

pub spec fn can_reset_safely(machine: Machine, goal: Goal) -> Bool {
  opaque
  any sequence: Sequence { resets_safely(machine, goal, sequence.inputs) }
}

// Returns safe inputs that merge the starts, if there are fewer than `to_beat` of them.
// They're safe for the pairs' goal, but may end in any state that has a way home.
pub fn safe_answer(
  machine: Machine,
  pairs: Pairs,
  starts: [State],
  to_beat: Size?,
) -> List<Input>? {
  spec goal = pairs.goal

  proved require is_question(machine, pairs, starts) and starts.size > 1
  claim result == if_under(safe_sequence(machine, pairs, starts), to_beat)
  claim if result is some(inputs) { resets(machine, :anywhere, starts, inputs) }
  claim if result is some(inputs) and have_ways_home(machine, goal, starts) {
    has_way_home(machine, goal, machine.run(starts[0], inputs))
  }

  claim if to_beat is none
      and can_reset_safely(machine, goal)
      and have_ways_home(machine, goal, starts) {
    result is not none
  }

  safe = try safe_part(machine, pairs)
  proof in_haven_if_safe(machine, goal, safe.part, starts)
  inputs = try safe.answer(starts, to_beat)
  proof keeps_way_home(machine, goal, safe.part, starts[0], inputs)
  inputs
}

// The safe answer with no length to beat.
pub spec fn safe_sequence(machine: Machine, pairs: Pairs, starts: [Int]) -> List<Int>? {
  opaque

  require is_question(machine, pairs, starts)

  safe = try safe_part(machine, pairs)
  quick_sequence(safe.part, safe.pairs, starts)
}

// Restricts the machine to its safe inputs. Returns none unless they can merge every two states
// that have a way home, since a long quick answer could be built only to get stuck at its end.
fn safe_part(machine: Machine, pairs: Pairs) -> Restricted? {
  proved require pairs.are_for(machine, pairs.goal)
  claim before too_large(_, _) { machine.state_count > max_states_that_fit(:anywhere) }
  claim if can_reset_safely(machine, pairs.goal) { result is not none }
  claim if result is some(safe) {
    safe.whole == machine and is_safe_part(machine, pairs.goal, safe.part)
  }

  // What all of the inputs can't do, the safe ones can't either, and this saves making the table.
  states = machine.states().filter(state => pairs.has_way_home(state))
  prove every state in 0..machine.state_count {
    states.has(state) == has_way_home(machine, pairs.goal, state)
  }

  prove machine.has_states(states)
  if pairs.unmergeable(states) is not none { return none }

  is_kept = List.filled_by(machine.input_count, input => {
    states.all(state => machine.next(state, input) is some(next) and pairs.has_way_home(next))
  })

  proof no_way_from_broken(machine, pairs.goal)
  prove every input in 0..machine.input_count {
    is_kept[input] == is_safe(machine, pairs.goal, input)
  }

  safe = Restricted(machine, with_only_inputs(machine, is_kept))
  proof joined_in_part(machine, pairs.goal, safe.part, states)
  if safe.pairs.unmergeable(states) is not none { return none }
  safe
}
