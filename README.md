# resetword
Finds an input sequence that brings a machine to one known state from wherever it started, without ever looking at it. Use it for a device that has lost its place, or for parts that arrive on a belt facing any way.

Add it to your project with `stet add PATH/TO/THIS/FOLDER local/resetword`. That checks the package's proofs, which takes a minute or two the first time.

```stet
import local/resetword { Machine, Move, find_reset }

fn main() {
  // There's a row for each state and a column for each input, both counted from 0. Here input 0
  // turns a wheel by one place, and input 1 nudges state 0 to state 1 but would jam in state 2.
  machine = Machine([[1, 1], [2, 1], [3, 2], [0, 3]], forbidden: [Move { state: 2, input: 1 }])

  match find_reset(machine, starts: [2, 3]) {
    :shortest(plan) | :best_found(plan) => {
      Console.print("{plan.inputs}")         // [0, 0, 1]
      Console.print("{plan.possibilities}")  // [[2, 3], [0, 3], [0, 1], [1]]
      Console.print("{plan.final_state}")    // 1
    }
    :never_merge(a, b) => Console.print("{a} and {b} can never be merged")
    :impossible => Console.print("there's no such sequence")
    :undecided => Console.print("try again with more effort")
  }
}
```

If the machine could have started anywhere, pass `machine.states()` as the starts. demo/main.stet lines up plugs on a belt, and shows how to give states and inputs names of your own.

| Outcome | What it means |
|-|-|
| `:shortest(plan)` | The plan works, and a finished search found nothing shorter. |
| `:best_found(plan)` | The plan works, but the search ran out of effort, so a shorter one may exist. |
| `:never_merge(a, b)` | No sequence takes these two starts to one state. |
| `:impossible` | Every two starts can be merged, but a finished search found no way to merge them all. |
| `:undecided` | Every two starts can be merged, but the search ran out of effort before any sequence was found. |

`Machine` fails with a `TableError` if the table is empty or uneven, or if a target or a forbidden move is outside it. `find_reset` fails with a `StartsError` if there are no starts, or one is outside the table.

## Choosing where it ends
`find_reset` picks the final state. To choose it yourself, call `find_reset_to` with one or more **homes**, which are the states in which you'd accept the machine ending. From every start the plan ends in one and the same home, which is its `final_state`.

```stet
import local/resetword { Machine, find_reset_to }

fn main() {
  // A slider with a stop at each end. Input 0 moves it down, and input 1 moves it up.
  slider = Machine([[0, 1], [0, 2], [1, 3], [2, 4], [3, 4]])

  match find_reset_to(slider, slider.states(), homes: [3]) {
    :shortest(plan) | :best_found(plan) => Console.print("{plan.inputs}")  // [1, 1, 1, 1, 0]
    :never_merge(a, b) => Console.print("{a} and {b} can never be merged")
    :no_way_home(start) => Console.print("{start} can reach no home")
    :never_home_together(a, b) => Console.print("{a} and {b} can never end together in a home")
    :impossible => Console.print("there's no such sequence")
    :undecided => Console.print("try again with more effort")
  }
}
```

It returns a `HomeOutcome`, in which `:shortest` means that no sequence that ends in any of your homes is shorter. If there's no plan, you get the first of these that applies. The first three are given at any effort.

| Outcome | What it means |
|-|-|
| `:never_merge(a, b)` | No sequence takes these two starts to one state. |
| `:no_way_home(start)` | No allowed sequence takes this start to a home. It's the lowest such start. |
| `:never_home_together(a, b)` | These two starts can be merged, but can never end together in a home. |
| `:impossible` | Every two starts can end together in a home, but a finished search found no way for all of them. |
| `:undecided` | Every two starts can, but the search ran out of effort before any sequence was found. |

It checks the starts as `find_reset` does, and then fails with a `HomesError` if there are no homes, or one is outside the table, naming the first. The demo's last two belts choose a home for a gripper.

## When it won't fit
A belt holds only so many stations. Your **room** is the most inputs that a plan may have. Give it to `find_reset_within(machine, starts, room)`, or with homes to `find_reset_to_within(machine, starts, homes, room)`. Both take an `effort` too.

```stet
import local/resetword { Machine, find_reset_within }

fn main() {
  wheel = Machine([[1, 1], [2, 1], [3, 2], [0, 3]])

  match find_reset_within(wheel, wheel.states(), room: 8) {
    :as_usual(:shortest(plan) | :best_found(plan)) => Console.print("{plan.inputs}")
    :as_usual(other) => Console.print("there's no plan: {other}")
    :no_sequence_fits(needed) =>
      Console.print("no sequence fits, and one needs {needed}")  // no sequence fits, and one needs 9
    :none_found_to_fit(found) => Console.print("try more effort, or a room of {found}")
  }
}
```

They return a `RoomOutcome`.

| Outcome | What it means |
|-|-|
| `:as_usual(outcome)` | The very `Outcome` or `HomeOutcome` that you get without a room. Either its plan fits, as one that's exactly as long as the room does, or it has no plan. |
| `:no_sequence_fits(needed)` | The shortest sequence has `needed` inputs, which is more than your room. |
| `:none_found_to_fit(found)` | The best sequence that was found has `found` inputs, which is more than your room. But the search ran out of effort, so one that fits may exist. |

After either of the last two, asking again at the same effort, with that number as your room, gets you the plan. Only `:no_sequence_fits` says that no shorter belt will do. For example, the wheel above with a room of 9 gives `:none_found_to_fit(10)` at an effort of 0, and a plan of 9 inputs at the default. On a large machine the search seldom finishes, so expect `:none_found_to_fit` there.

A room of 0 is allowed. A negative one fails with a `RoomError` that names it, after the starts and any homes are checked. The demo's third belt is too short.

## Plans that it never misses
These two hold at any effort, even 0, though a plan still has to fit your room.

**Safe inputs.** An input is **safe** if, in every state that has a way home, it's allowed and leads to a state that has a way home. Without homes, every state counts as having a way home. If safe inputs alone can bring all those states to one state (a home, if you named any), you get a plan from any starts among them. So an extra input that's forbidden in some states, or that can drop a part in a scrap bin, doesn't lose your plan. The plan may still use it.

**Driving to a stop.** If repeating one input brings every start to one state, with no forbidden move, your plan is no longer than doing that and then, with homes, taking the shortest way home. A slider of 1,200 states with its home at 1190 gets "up" 1,199 times, and then "down" 9 times.

## How it works, and what it costs
1. It finds the shortest way to merge each pair of states. That takes up to about 6n² bytes for n states, and time proportional to n² times the number of inputs, however few the starts are. For 10,000 states and 2 inputs, that's 600 MB and 4 seconds.
2. It builds a quick answer by shrinking the possibilities again and again: with the one input that leaves the fewest, or if none leaves fewer, by merging the nearest two. The effort doesn't limit this either, and a plan holds the possibilities after every input. Černý's hard case with 1,000 states gets 4 million inputs, which take 2.3 GB, and with 1,400 states it takes 6 GB. This step gives up if forbidden moves block the nearest pairs, or if it merges its way into a dead end.
3. It searches sets of states for a shorter one. That can take exponential time, so `find_reset(machine, starts, effort: n)` limits it to about n table lookups. The default, `default_effort`, is a billion, which takes a second or two and up to a few hundred MB. Both grow with the effort. With 10,000 states a lookup is slower, and it can take ten seconds. An effort of 0 skips the search.
4. If the search didn't finish, it tries what you might by hand, and takes that only if it's shorter. Repeating an input takes time proportional to n log n for each input. And if step 2 gave up, it does steps 1 and 2 again with just the safe inputs, and stops as soon as that's no shorter than what it has. So with an input that isn't safe, allow up to twice the time and memory, besides what the plan needs. For 10,000 states, that's 770 MB in place of 580 MB.

Each set that the search tries costs a lookup for every two of its states. So with 10,000 starts the default pays for only about 20 sets, and the search may add nothing to the quick answer.

These are from bench/main.stet, with every state as a start.

| Machine, with 2 inputs | With an effort of 0 | With the default effort |
|-|-|-|
| Random, 100 states | 36 inputs | 25, shortest, in 0.03 s |
| Random, 1,000 states | 133 inputs | 92, in 1.1 s |
| Černý's hard case, 30 states | 1,447 inputs | 871, in 0.9 s (the shortest is 841) |
| A slider, 3,000 states | 2,999 inputs | 2,999, shortest, in 0.06 s |

**With homes, allow two or three times the time and memory,** besides what a longer plan needs. The limit on states is 92,681, which is one fewer.
- It does all of the above, and follows that plan with the shortest way home. It makes a second table of pairs, for merges that end in a home, and then searches again for a shorter plan, with the same effort. A random machine of 10,000 states takes 770 MB in place of 580 MB, and twice as long.
- If the quick answer ends where there's no way home, as in a scrap bin, it makes a third table and another quick answer, which keeps out of such states. For 10,000 states that's 960 MB.
- The factor compares the most that each question can cost at your effort. One that's easy without homes can be hard with them, and then the second search uses all of its effort. The slider of 3,000 states takes 2 s with a home at 1500, for 4,498 inputs, or 0.2 s at an effort of 0.

**A room costs nothing more, and a plan that's withheld takes no memory for its possibilities.** Its inputs are worked out just as they are without a room, and counted before any possibilities are listed. Černý's 1,400 states with a room of 100 take 85 MB, or 260 MB with a home.

## What's proved
The claims are on `find_reset`, `find_reset_to` and their `_within` forms in resetword.stet, and on `Machine.new` in src/machine.stet. Those that compare two calls are in proved.stet.

`Machine` and `find_reset` are proved to keep these rules.
- A machine makes exactly the moves in your table, less the forbidden ones. Tables and starts are refused for the reasons above, and no others, and a refusal names something that really is wrong.
- A plan ends in its final state from every start, and never makes a forbidden move. Its possibilities are exactly the states that the machine could be in, and never grow in number.
- `:never_merge` is returned exactly when some two starts can never be merged, and its states are two such starts.
- No sequence that works is shorter than one that's called `:shortest`.
- If the outcome is `:impossible` or `:never_merge`, no sequence of any length works.
- If nothing is forbidden and some sequence resets the machine from every state in its table, you get a plan from any starts and at any effort, even 0. If nothing is forbidden and every state is a start, you always get a plan or `:never_merge`.
- If safe inputs alone can reset the machine from every state in its table, you get a plan from any starts and at any effort.
- If repeating one input merges your starts with no forbidden move, you get a plan that's no longer than that, at any effort.
- If a single input resets your starts, you get a plan that's no longer than that, at any effort.
- If an effort of 0 gives a plan, so does every other effort, and it's no longer.
- The same question gets the same outcome, whatever the order of the starts and of the forbidden moves, and however often they're repeated.
- Every call ends, and none panics on a machine of up to 92,682 states.

With homes, `find_reset_to` is proved to keep these rules at any effort, even 0.
- Starts and homes are refused for the reasons above, and no others. The starts come first, and a refusal names the first that's outside the table.
- A plan ends in its final state from every start, and that state is one of your homes. It never makes a forbidden move, and its possibilities are exact to the very end.
- No sequence that ends in one of your homes is shorter than one that's called `:shortest`.
- You get the first that applies of `:never_merge`, `:no_way_home` and `:never_home_together`, and the starts that it names really have that fault. After one of those, or `:impossible`, no sequence of any length ends in a home.
- A single start gets a plan that's called `:shortest`, unless it has no way home.
- If one input takes every start to one home, you get a plan that's no longer than that.
- If nothing is forbidden and some sequence takes every state in the table to one home, you get a plan.
- If safe inputs alone can bring all the states that have a way home to one home, you get a plan from any starts among them.
- If repeating one input merges your starts with no forbidden move, and there's a way home from there, you get a plan that's no longer than doing that and taking the shortest such way.
- If an effort of 0 gives a plan, so does every other effort, and it's no longer.
- You never do worse than by taking `find_reset`'s plan at the same effort, and then the shortest way from its final state to a home.
- If every state is a home, you get exactly the answer that `find_reset` gives.
- The order of the starts and of the homes doesn't matter, and nor do repeats.
- Every call ends, and none panics on a machine of up to 92,681 states.

With a room, `find_reset_within` and `find_reset_to_within` are proved to keep these rules at any effort.
- A plan that you're given never has more inputs than your room.
- If the plan that you get without a room fits, or you get no plan, you get exactly that answer.
- Otherwise you're told that plan's length, by `:no_sequence_fits` if it's called `:shortest`, and by `:none_found_to_fit` if it isn't. Asking again with that room, at the same effort, gets you a plan of that length.
- After `:no_sequence_fits(needed)`, every sequence that works (and ends in a home, if you named any) has at least `needed` inputs, so none fits.
- The step that lists a plan's possibilities is never run for one that has more inputs than your room.
- A room is refused only if it's negative, and then always. The refusal names it, and comes after those of the starts and the homes.
- Every call ends, and none panics, up to the same numbers of states as without a room.

**Where the proofs stop.**
- They assume that memory doesn't run out, and don't say how long a call takes.
- "Any effort" means a `Size`, from 0 to 2^56. Passing any other number, such as -1 or `Int.max_value()`, panics in your own code.
- A machine with more states than the limits above is checked at run time, and panics only if one of its states or its pairs' distances doesn't fit in 32 bits. That's the one call of `panic` that `stet add` reports. No test reaches it, since such a table takes tens of gigabytes.
- If safe inputs alone can't reset all the states that have a way home, you can get `:undecided` even where a sequence exists, and even if the states that they can't reset are ones that your starts never reach. That can happen at the default effort with 50 states, or with thousands of starts though two inputs would do.
- They don't say how near a `:best_found` plan is to the shortest, so the number in `:none_found_to_fit` can be far more than you need. Černý's 50 states get 4,567 inputs at an effort of 0, though 2,401 are enough. Nor do they say that a plan is as short as it would be without one of your inputs.
- More effort is only proved to be no worse than an effort of 0. With homes, raising the effort sometimes does give a longer plan, which may no longer fit your room.

**Only tested,** against a slow model on thousands of small machines, and on a few chosen or large ones: that the search finishes when it has enough effort, that an unfinished search can still shorten the answer, that the quick answer takes a nearest pair and passes over a blocked one, that a quick answer keeps out of a scrap bin, how long the safe inputs' plan is, which pair is blamed if several could be, what the effort pays for, and how errors and outcomes print. test/costs.stet checks the memory of step 1, that the work of step 2 grows like n², and that a home at most triples the work and the memory, on a few kinds of machine. It checks on a slider that a room adds at most 1% to either, and on a wheel that the safe inputs' plan is dropped once it's too long. test/withheld.stet checks that Černý's 1,400 states take under 500 MB when their plan is withheld. test/readme.stet runs the examples above in a program that adds the package. The other times and sizes above were measured by hand.
