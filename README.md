# resetword
Finds an input sequence that brings a machine to one known state from wherever it started, without ever looking at it.
