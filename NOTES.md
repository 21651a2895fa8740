# Notes

## Open questions
- **What if every two starts can be merged, but not all of them at once?** SPEC.md only says to return a pair that can never be merged. With forbidden moves, or with only some states as starts, there may be no sequence and no such pair. The answer is then `impossible`, after a finished search.
- **How long may the search take?** It can need time that's exponential in the number of states, so the caller gives it an effort, which has a default. If that runs out before any sequence is known, the answer is `undecided`.
- **Should the search do more for thousands of starts?** It ranks every set by all of its pairs, so the default effort then pays for only a few sets. A wheel of 10,000 states with 5,000 starts and 52 inputs, which must be turned once before its home input is allowed, is `undecided`. Ranking by a sample of the pairs would reach further, but would change what an effort buys.
- **Must a plan hold all of its possibilities?** SPEC.md says that they're returned, so it does, and no effort limits their size. Černý's machine takes 6 GB at 1,400 states. Working them out on demand would avoid that, but would change `Plan` for every caller.
- **Should a few starts make a large machine cheap?** SPEC.md says to merge each pair of states, so even one start pays for the whole table, which is 60 GB at 100,000 states. Leaving out the states that the starts can't reach would help some machines.
- **May the caller choose the final state?** SPEC.md asks for "one known state", so any state will do, and the answer says which it is.
- **Should a very large machine be refused?** SPEC.md gives no limit, so none is. Distances have 32 bits, which a machine of more than 92,682 states could outgrow. That's a panic, and not a failure that every caller has to handle, since memory would usually run out first.

## Rules that must always hold
1. Wherever my machine started, the sequence leaves it in the one state that I was told.
2. The sequence never makes a forbidden move, from any of my starts.
3. The possibilities after each step are exactly the states that my machine could be in, and there are never more of them than before.
4. If two of my starts can never be merged, I'm given such a pair, and I'm never given a pair that can be.
5. If a sequence is called shortest, no shorter one exists.
6. I'm never told that there's no sequence when there is one.
7. If nothing is forbidden and my whole machine can be reset, I'm given a sequence, however little effort I allow.
8. Allowing a search never gets me a longer sequence than an effort of 0 does, and never loses it.
9. If one input is enough, I'm given a sequence that short, however little effort I allow.
10. Every call ends, and none panics, unless my machine has more than 92,682 states.

## Other rules
- A forbidden move is one input in one state. The table still needs a valid entry there, which is never used.
- Two states are merged only by a sequence that makes no forbidden move from either.
- The order of the starts and of the forbidden moves doesn't matter, and nor do repeats. But if several are outside the table, the refusal names the first.
- The same question always gets the same answer, since effort is counted in work and not in time.
