// A machine in which more moves are forbidden, so that a quick answer isn't tempted by them. What
// merges the starts there also merges them in the whole machine.

import ./haven { are_in_a_haven }
import ./machine { Input, Machine, State, broken, is_state_set, stays_broken }
import ./merging { resets }
import ./pairs { Pairs }
import ./quick { if_under, quick_answer, quick_sequence }

pub type Restricted {
  pub readonly whole: ProofOnly<Machine>,
  pub readonly part: Machine,
  pub readonly pairs: Pairs,
}
  claim @part.is_part_of(@whole) and @pairs.are_for(@part, :anywhere)

// This makes another table of pairs, which costs as much as the first did.
pub fn Restricted.new(whole: Machine, take part: Machine) -> Restricted {
  proved require part.is_part_of(whole)
  claim result.whole == whole and result.part == old part

  Restricted { whole: proof_only(whole), pairs: Pairs.of(part), part }
}

// Returns the part's quick answer, if it has fewer than `to_beat` inputs.
pub fn Restricted.answer(self, starts: [State], to_beat: Size? = none) -> List<Input>? {
  proved require is_state_set(@part, starts)
  claim if starts.size > 1 {
    result == if_under(quick_sequence(@part, @pairs, starts), to_beat)
  }

  claim if to_beat is none and are_in_a_haven(@part, starts) { result is not none }
  claim if result is some(inputs) {
    resets(@whole, :anywhere, starts, inputs)
      and every start in starts { @whole.run(start, inputs) == @part.run(start, inputs) }
  }

  inputs = try quick_answer(@part, @pairs, starts, to_beat)
  prove every start in starts { @whole.run(start, inputs) == @part.run(start, inputs) } by {
    same_in_whole(@part, @whole, start, inputs)
  }

  inputs
}

// What's allowed in a part of a machine leads to the same place in all of it.
proof fn same_in_whole(part: Machine, whole: Machine, start: Int, inputs: [Int]) {
  require part.is_part_of(whole), part.run(start, inputs) != broken
  claim whole.run(start, inputs) == part.run(start, inputs)

  if inputs.size > 0 {
    stays_broken(part, inputs[1..])
    same_in_whole(part, whole, part.step(start, inputs[0]), inputs[1..])
  }
}
