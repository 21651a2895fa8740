// Finds an input sequence that brings a machine to one known state from wherever it started,
// without ever looking at it. Such a sequence is also called a reset word or a synchronizing word.

pub module

import ./src/machine as machines

pub type State = machines.State
pub type Input = machines.Input
pub type Move = machines.Move
pub type Machine = machines.Machine
pub type TableError = machines.TableError
