# Notes
README.md says what starts, homes, a room, effort and safe inputs are.

## Rules that must always hold
They hold at any effort, with or without homes or a room.

**What I'm told is true.**

1. Wherever my machine started, the sequence leaves it in the one state that I was told. If I named homes, that's one of them.
2. The sequence never makes a forbidden move, from any of my starts.
3. The possibilities after each step are exactly the states that my machine could be in, and there are never more of them than before.
4. If a sequence is called shortest, or I'm told that one needs so many inputs, no shorter one exists. If I named homes, no shorter one ends in any of them.
5. I'm never told that there's no sequence, no way home, or no sequence that fits my room, when there is one.
6. If two of my starts can never be merged, I'm given such a pair. Otherwise, if I named homes, I'm given the lowest start that can reach none, or else two starts that can never end together in one, if there are any. Whatever is blamed really has that fault.
7. My room only ever withholds a plan that has more inputs than it, and it always does, even one that rules 8 to 12 promise. I'm then told that plan's length, and asking again with that room gets me the plan.

**Some plans are never missed.**

8. If safe inputs alone can bring all the states that have a way home to one state (a home, if I named any), I get a plan from any starts among them.
9. My plan is never longer than repeating any one input, with no forbidden move, until my starts merge, and then taking the shortest way home if I named homes. So if one input is enough, I get a plan that short.
10. A single start gets a shortest way to its nearest home, which is called shortest.
11. With homes I never do worse than by hand, which is to take the plan without homes at the same effort, and then the shortest way home from its final state. If every state is a home, I get exactly the answer without homes.
12. Allowing a search never gets me a longer plan than an effort of 0 does, and never loses it.

**A call is safe to make.**

13. Every call ends, and none panics, unless my machine has more than 92,682 states, or 92,681 if I named homes.
14. A plan that's withheld takes no memory for its possibilities.

## Other rules
- The table needs a valid entry even for a forbidden move, though that entry is never used.
- If several forbidden moves are outside the table, the refusal names the first.
- If several pairs have the same fault, the one that's named is the one whose higher state is lowest, and then whose lower state is.
- Two efforts may give different plans of the same length.
