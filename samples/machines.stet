// The tables that the tests, the scripts and the bench have in common. Each has a row for every
// state, and a column for every input.

import random

// A slider with a stop at each end. Input 0 moves it down, and input 1 moves it up.
pub fn slider(size: Size) -> List<List<Int>> {
  List.filled_by(size, state => [max(state - 1, 0), min(state + 1, size - 1)])
}

// Input 0 turns a wheel by one place, and input 1 only moves state 0 to state 1. This is Černý's
// machine, whose shortest reset has (size - 1)² inputs. With no forbidden moves, no machine is
// known to need more.
pub fn wheel(size: Size) -> List<List<Int>> {
  List.filled_by(size, state => [(state + 1) % size, max(state, 1) % size])
}

// Input 0 sweeps every part into state 3, which is a scrap bin.
pub const belt: List<List<Int>> = [[3, 1, 1], [3, 2, 1], [3, 0, 2], [3, 3, 3]]

// Each input sends two of states 0 to 2 to the bin 3, and the other to the bin 4.
pub const two_bins: List<List<Int>> = [[4, 3, 3], [3, 4, 3], [3, 3, 4], [3, 3, 3], [4, 4, 4]]

// Every move leads to a state that's drawn at random.
pub fn random_rows(size: Size, input_count: Size, edit rng: random.Rng) -> List<List<Int>> {
  List.filled_by(size, _ => List.filled_by(input_count, _ => rng.below(size)))
}

// Adds a scrap bin as one more state, and one more input that sweeps every state into it.
pub fn with_bin(rows: [List<Int>]) -> List<List<Int>> {
  bin = rows.size
  rows.map(row => row + [bin]) + [List.filled(rows[0].size + 1, bin)]
}
