// Builds a quick answer from the safe inputs alone. An input is safe if, in every state that has a
// way home, it's allowed and leads to a state that has a way home.
//
// Any other input can make a pair look near, by a merge that a third state forbids or doesn't
// survive. The quick answer may get stuck on those, though it never needed that input.

import ./machine { Input, Machine, State, is_ascending, with_only_inputs }
import ./pairs { Pairs }
import ./quick { quick_answer }

// Returns safe inputs that merge the starts, if there are fewer than `to_beat` of them.
// `home_pairs` say which states have a way home, but the inputs may end in any of those.
pub fn safe_answer(
  machine: Machine,
  home_pairs: Pairs,
  starts: [State],
  to_beat: Size?,
) -> List<Input>? {
  proved require home_pairs.are_for(machine, home_pairs.goal)
    and machine.has_states(starts)
    and is_ascending(starts)

  part = try safe_part(machine, home_pairs)
  quick_answer(part.machine, part.pairs, starts, to_beat)
}

// A machine in which only the safe inputs are allowed, and its own table of pairs.
data SafePart { machine: Machine, pairs: Pairs }

// Returns none unless safe inputs can merge every two states that have a way home. Otherwise a long
// quick answer could be built only to get stuck at its end.
fn safe_part(machine: Machine, home_pairs: Pairs) -> SafePart? {
  proved require home_pairs.are_for(machine, home_pairs.goal)

  // What all of the inputs can't do, the safe ones can't either, and this saves making the table.
  states = machine.states().filter(state => home_pairs.has_way_home(state))
  if home_pairs.unmergeable(states) is not none { return none }

  is_kept = List.filled_by(machine.input_count, input => {
    states.all(state => machine.next(state, input) is some(next) and home_pairs.has_way_home(next))
  })

  safe = with_only_inputs(machine, is_kept)
  pairs = Pairs.of(safe)
  if pairs.unmergeable(states) is not none { return none }
  SafePart { machine: safe, pairs }
}
