# Notes

## Rules that must always hold
1. Wherever my machine started, the sequence leaves it in the one state that I was told. If I named homes, that's one of them.
2. The sequence never makes a forbidden move, from any of my starts.
3. The possibilities after each step are exactly the states that my machine could be in, and there are never more of them than before.
4. If two of my starts can never be merged, I'm given such a pair, and I'm never given a pair that can be.
5. If a sequence is called shortest, no shorter one exists. If I named homes, no shorter one ends in any of them.
6. I'm never told that there's no sequence, no way home, or no sequence that fits my room, when there is one.
7. If safe inputs alone can bring all the states that have a way home to one state (a home, if I named any), I'm given a sequence from any starts among them, however little effort I allow. An input is safe if, in every state that has a way home, it's allowed and leads to a state that has a way home. Without homes, every state has one.
8. Allowing a search never gets me a longer sequence than an effort of 0 does, and never loses it.
9. If one input is enough, I'm given a sequence that short, however little effort I allow.
10. Every call ends, and none panics, unless my machine has more than 92,682 states, or 92,681 if I named homes.
11. My plan is never longer than repeating any one input, with no forbidden move, until my starts merge, and then taking the shortest way home if I named homes.

If I named homes, these hold too, at any effort:

12. I'm told the first of these that applies: two starts can never be merged, a start can reach no home (the lowest such start), or two starts can never end together in a home. Whatever is blamed really has that fault.
13. A single start gets a shortest way to its nearest home, which is called shortest.
14. I never do worse than by hand, which is to take the plan without homes at the same effort, and then the shortest way from its final state to a home.
15. If every state is a home, I get exactly the answer that I get without homes.

If I gave a room, which is the most inputs that a plan may have, these hold too:

16. A plan that I'm given never has more inputs than my room. This comes before the plans that rules 7, 8, 9, 11, 13 and 14 promise.
17. If the plan that I get without a room fits, or I get no plan, I get exactly that answer.
18. If that plan doesn't fit, I'm told its length, and asking again with that room gets me the plan. I'm told that a sequence needs that many inputs only if no shorter one exists.
19. A plan that's withheld takes no memory for its possibilities.

## Other rules
- A forbidden move is one input in one state. The table still needs a valid entry there, which is never used.
- Two states are merged only by a sequence that makes no forbidden move from either.
- The order of the starts, of the homes and of the forbidden moves doesn't matter, and nor do repeats. But if several are outside the table, the refusal names the first.
- The starts are checked first, then the homes, and then the room, which may be 0 but not negative. An empty list of homes is refused, and doesn't mean "anywhere".
- If several pairs have the same fault, the one that's named is the one whose higher state is lowest, and then whose lower state is.
- The safe inputs are only tried by themselves if the quick answer gets stuck. So an input that isn't safe can still make my plan longer than it is without that input, as a safe one can.
- After an unfinished search I'm told that none was found to fit, however small my room is.
- The room doesn't steer the search. A tight one doesn't make it look any harder for a short plan, which only more effort does.
- The same question always gets the same answer, since effort is counted in work and not in time. Two efforts may give different plans of the same length.
