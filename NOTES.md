# Notes

## Open questions
- **Is "two or three times the time and memory" about the most that a question can cost?** It's read that way. The effort buys what it always did, once for the plan without homes and once more for the plan with them. But the first search can finish at once where the second needs all of its effort, as on the ticket's slider of 3,000 states, and that one question then takes more than three times as long. Holding the second search to what the first one spent would leave a belt with a scrap bin almost no search at all. Such a belt also needs a third table of pairs, and has taken up to five times as long at an effort of 0 as the one-input plan that sweeps it into the bin.

## Rules that must always hold
1. Wherever my machine started, the sequence leaves it in the one state that I was told. If I named homes, that's one of them.
2. The sequence never makes a forbidden move, from any of my starts.
3. The possibilities after each step are exactly the states that my machine could be in, and there are never more of them than before.
4. If two of my starts can never be merged, I'm given such a pair, and I'm never given a pair that can be.
5. If a sequence is called shortest, no shorter one exists. If I named homes, no shorter one ends in any of them.
6. I'm never told that there's no sequence, or no way home, when there is one.
7. If nothing is forbidden and my whole machine can be reset (to some home, if I named any), I'm given a sequence, however little effort I allow.
8. Allowing a search never gets me a longer sequence than an effort of 0 does, and never loses it.
9. If one input is enough, I'm given a sequence that short, however little effort I allow.
10. Every call ends, and none panics, unless my machine has more than 92,682 states, or 92,681 if I named homes.

If I named homes, these hold too, at any effort:

11. I'm told the first of these that applies: two starts can never be merged, a start can reach no home (the lowest such start), or two starts can never end together in a home. Whatever is blamed really has that fault.
12. A single start gets a shortest way to its nearest home, which is called shortest.
13. I never do worse than by hand, which is to take the plan without homes at the same effort, and then the shortest way from its final state to a home.
14. If every state is a home, I get exactly the answer that I get without homes.

## Other rules
- A forbidden move is one input in one state. The table still needs a valid entry there, which is never used.
- Two states are merged only by a sequence that makes no forbidden move from either.
- The order of the starts, of the homes and of the forbidden moves doesn't matter, and nor do repeats. But if several are outside the table, the refusal names the first.
- The starts are checked before the homes. An empty list of homes is refused, and doesn't mean "anywhere".
- If several pairs have the same fault, the one that's named is the one whose higher state is lowest, and then whose lower state is.
- The same question always gets the same answer, since effort is counted in work and not in time. Two efforts may give different plans of the same length.
