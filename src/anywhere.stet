// Finds a sequence that may end in any state.

import ./machine { Input, Machine, State, is_ascending }
import ./pairs { Pairs }
import ./quick { quick_answer }
import ./repeating { repeating_answer }
import ./safe { safe_answer }
import ./search { Finding, improve, shorter }

pub fn reset_anywhere(machine: Machine, pairs: Pairs, starts: [State], effort: Size) -> Finding {
  proved require pairs.are_for(machine, :anywhere)
    and starts.size > 0
    and machine.has_states(starts)
    and is_ascending(starts)

  quick = quick_answer(machine, pairs, starts)
  is_stuck = quick is none
  finding = improve(machine, pairs, starts, quick, effort)
  if finding.is_finished { return finding }

  var best = shorter(take finding.inputs, repeating_answer(machine, pairs, starts))

  // This comes after the search, since it can take far longer than finding a short sequence does.
  if is_stuck {
    best = shorter(best, safe_answer(machine, pairs, starts, best?.size))
  }

  Finding { inputs: best, is_finished: false }
}
