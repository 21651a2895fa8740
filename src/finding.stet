// The best sequence that's been found so far, and how two of them compare.

import ./goal { Goal }
import ./machine { Input, Machine }
import ./merging { can_reset, needs, resets }

// The best sequence that's known. If the search is finished, there's none shorter, and if it's
// finished with no sequence, there's none at all.
pub data Finding { inputs: List<Input>?, is_finished: Bool }

// If they're equally long, it returns the first.
pub fn shorter(take a: List<Input>?, take b: List<Input>?) -> List<Input>? {
  claim (result == old a or result == old b) and result?.size == least((old a)?.size, (old b)?.size)

  if a is some(first) and b is some(second) and second.size < first.size { b } else { a else b }
}

pub spec fn Finding.is_true_of(self, machine: Machine, goal: Goal, starts: [Int]) -> Bool {
  works_if_any(machine, goal, starts, @inputs)
    and (not @is_finished or match @inputs {
      some(inputs) => needs(machine, goal, starts, inputs.size)
      none => not can_reset(machine, goal, starts)
    })
}

pub spec fn works_if_any(machine: Machine, goal: Goal, starts: [Int], known: List<Int>?) -> Bool {
  if known is some(inputs) { resets(machine, goal, starts, inputs) } else { true }
}

// These compare lengths, where none stands for having no sequence, which is worse than any.
pub spec fn least(a: Int?, b: Int?) -> Int? {
  if is_at_most(a, b) { a } else { b }
}

pub spec fn is_at_most(a: Int?, b: Int?) -> Bool {
  if b is some(most) { a is some(length) and length <= most } else { true }
}

// Whether an effort of 0 does no better than `baseline`, and an unfinished search no worse.
pub spec fn improves_on(length: Int?, is_finished: Bool, baseline: Int?, effort: Int) -> Bool {
  (effort > 0 or is_at_most(baseline, length)) and (is_finished or is_at_most(length, baseline))
}
