# resetword
This package finds a sequence of inputs that brings a machine to one known state, wherever it started and without ever looking at it. Use it for a device that has lost its place, or for parts that arrive on a belt facing any way, when there's no sensor to tell.

## Getting a plan
Add the package to your project with `stet add PATH/TO/THIS/FOLDER local/resetword`. The first time takes about a minute, because it checks the package's proofs.

Describe your machine as a table, with any moves that are forbidden. Then give `find_reset` your **starts**, which are the states that the machine may be in now. If it could be anywhere, pass `machine.states()`.

```stet
import local/resetword { Machine, Move, find_reset }

fn main() {
  // There's a row for each state and a column for each input, both counted from 0. Here input 0
  // turns a wheel by one place, and input 1 nudges state 0 to state 1 but would jam in state 2.
  machine = Machine([[1, 1], [2, 1], [3, 2], [0, 3]], forbidden: [Move { state: 2, input: 1 }])

  match find_reset(machine, starts: [2, 3]) {
    :shortest(plan) | :best_found(plan) => {
      Console.print("{plan.inputs}")         // [0, 0, 1]
      Console.print("{plan.possibilities}")  // [[2, 3], [0, 3], [0, 1], [1]]
      Console.print("{plan.final_state}")    // 1
    }
    other => Console.print("there's no plan: {other}")
  }
}
```

A plan has the inputs to give, the states that the machine could be in before and after each of them, and the state that it ends in. demo/main.stet lines up plugs on a belt, and shows how to give states and inputs names of your own.

The package builds a quick answer first, and then searches for a shorter one. That search can take exponential time, so every function has an optional `effort`, which limits it to about that many table lookups. The default, `default_effort`, is a billion, and 0 skips the search. Effort counts work and not time, so the same question always gets the same answer.

To **merge** some states is to take them all to one state, with no forbidden move from any of them.

| Outcome | What it means |
|-|-|
| `:shortest(plan)` | The plan works, and the search finished, so none is shorter. |
| `:best_found(plan)` | The plan works, but the search ran out of effort, so a shorter one may exist. |
| `:never_merge(a, b)` | These two starts can never be merged. |
| `:impossible` | Every two starts can be merged, but the search finished, and nothing merges them all. |
| `:undecided` | The search ran out of effort before any plan was found. More effort may find one. |

## Choosing where it ends
To choose the final state yourself, call `find_reset_to` with one or more **homes**, which are the states in which you'd accept the machine ending. From every start, the plan ends in one and the same home.

```stet
import local/resetword { Machine, find_reset_to }

fn main() {
  // A slider with a stop at each end. Input 0 moves it down, and input 1 moves it up.
  slider = Machine([[0, 1], [0, 2], [1, 3], [2, 4], [3, 4]])

  match find_reset_to(slider, slider.states(), homes: [3]) {
    :shortest(plan) | :best_found(plan) => Console.print("{plan.inputs}")  // [1, 1, 1, 1, 0]
    other => Console.print("there's no plan: {other}")
  }
}
```

It returns a `HomeOutcome`. That has the cases above, in which `:shortest` and `:impossible` now only count sequences that end in a home, and it has two more.

| Outcome | What it means |
|-|-|
| `:no_way_home(start)` | No allowed sequence takes this start to a home. It's the lowest such start. |
| `:never_home_together(a, b)` | These two starts can be merged, but can never end together in a home. |

## Limiting its length
A belt holds only so many stations. Your **room** is the most inputs that a plan may have. Give it to `find_reset_within(machine, starts, room)`, or to `find_reset_to_within(machine, starts, homes, room)`.

```stet
import local/resetword { Machine, find_reset_within }

fn main() {
  wheel = Machine([[1, 1], [2, 1], [3, 2], [0, 3]])

  match find_reset_within(wheel, wheel.states(), room: 8) {
    :as_usual(:shortest(plan) | :best_found(plan)) => Console.print("{plan.inputs}")
    :as_usual(other) => Console.print("there's no plan: {other}")
    :no_sequence_fits(needed) => Console.print("it needs {needed}")  // it needs 9
    :none_found_to_fit(found) => Console.print("try more effort, or a room of {found}")
  }
}
```

| `RoomOutcome` | What it means |
|-|-|
| `:as_usual(outcome)` | This is the outcome that you'd get without a room. If it has a plan, that fits. |
| `:no_sequence_fits(needed)` | The shortest plan has `needed` inputs, which is too many. |
| `:none_found_to_fit(found)` | The best plan that was found has `found` inputs, which is too many. The search didn't finish, so one that fits may exist. |

A room doesn't make the search look any harder. On a large machine the search seldom finishes, so a plan that's too long is usually `:none_found_to_fit`, however small your room is.

## What's refused
`Machine` fails with a `TableError` if the table is empty or uneven, or if a target or a forbidden move is outside it. The four functions check the starts, then any homes, and then any room. They fail with a `StartsError` or a `HomesError` if that list is empty or has a state that's outside the table, and name the first such state. They fail with a `RoomError` if the room is negative.

## Costs and limits
- **Every call makes a table of all the pairs of states,** however few the starts are and whatever the effort. For n states that takes up to about 6n² bytes, and time proportional to n² times the number of inputs. With 10,000 states and 2 inputs, it's 600 MB and about 5 seconds.
- **The search takes a second or two at the default effort,** and up to a few hundred MB. Both grow with the effort. With 10,000 states it can take ten seconds, and if they're all starts it may not shorten the plan at all.
- **A long plan takes a lot of memory,** since it lists the possibilities after every input. The wheel in the last example is a hard case, which needs (n - 1)² inputs if it has n states. With 1,400 states it gets 8 million, which take 6 GB. A room avoids that at no cost: if that plan doesn't fit, the call takes 85 MB, or 260 MB with a home.
- **With homes, allow two or three times the time and memory,** besides what a longer plan needs. The effort is spent up to twice, so a question that's easy without homes may use all of it with them.
- **With an input that isn't safe** (see below), allow up to twice the time and memory. If such an input gets the quick answer stuck, a second one is built from the safe inputs alone. Any extra input can also make your plan longer.
- **A `:best_found` plan can be far from the shortest.** The wheel of 50 states gets 4,567 inputs at an effort of 0, though 2,401 are enough. With homes, raising the effort sometimes gives a longer plan, though never longer than at 0.
- **You can get `:undecided` where a plan exists,** if safe inputs can't reset all the states that have a way home, even those that your starts never reach. That can happen at the default effort with 50 states.
- **An effort has to be from 0 to 2^56.** Any other number, such as `Int.max_value()`, panics in your own code.
- **A machine of more than 92,682 states may panic,** or of more than 92,681 with homes. Its table of pairs would take tens of gigabytes. That's the one call of `panic` that `stet add` reports.

## What's proved
These rules are proved for every machine and at any effort, with or without homes. The claims are on the four functions in resetword.stet, on `Machine.new` in src/machine.stet, and in proved.stet. They assume that memory doesn't run out, and don't say how long a call takes.

**What you're told is true.**
- A machine makes exactly the moves in your table, less the forbidden ones. A call is refused just as described above, and a refusal names something that really is wrong.
- From every start, a plan ends in its final state, which is a home if you named any, and makes no forbidden move. Its possibilities are exact, and never grow in number.
- Each outcome means what its table says about whether a plan exists, and whether a shorter one does. You get the first that applies of `:never_merge`, `:no_way_home` and `:never_home_together`, and the starts that it names really have that fault.
- A room withholds a plan exactly when it has too many inputs, and its possibilities are then never listed. Asking again at the same effort, with the length that you were told as your room, gets you the plan.
- The order of the starts, the homes and the forbidden moves doesn't change an outcome, and nor do repeats.
- Every call ends, and none panics within the limits above.

**Some plans are never missed,** though they still have to fit your room.
- An input is **safe** if, in every state that has a way home, it's allowed and leads to a state that has a way home. Without homes, every state counts as having one. If safe inputs alone can bring all those states to one state (a home, if you named any), you get a plan from any starts among them. So you always get one if nothing is forbidden and the whole machine can be brought to such a state.
- If repeating one input merges your starts, in a state that has a way home, you get a plan that's no longer than doing that and then taking the shortest way home. So if one input is enough, you get a plan that short.
- If an effort of 0 gives a plan, so does every other effort, and it's no longer.
- Without homes, if nothing is forbidden and every state is a start, you get a plan or `:never_merge`.
- With homes, a single start gets a plan that's called `:shortest`, unless it has no way home.
- With homes, you never do worse than by taking `find_reset`'s plan at the same effort, and then the shortest way home from its end. If every state is a home, you get exactly `find_reset`'s answer.

## What's only tested
The tests compare the package with a slow model on thousands of small machines, and try a few chosen or large ones. These are tested, and not proved:
- The search finishes if it has enough effort, and can shorten a plan even if it doesn't finish.
- If several pairs have the same fault, the one that's named is the one that NOTES.md describes.
- The safe inputs' plan is reasonably short, on a few wheels.
- The quick answer passes over a merge that's blocked, and keeps out of states that have no way home.
- Plans, outcomes and errors can be printed, and say what they hold.
- The examples above print what they show, in a program that adds the package (test/readme.stet).
- On a few kinds of machine, the costs of the table of pairs, of homes and of a room are in line with those above, and the quick answer's work grows like n² (test/costs.stet and test/withheld.stet).

The other times and sizes were measured by hand. bench/main.stet times some machines on your own computer.
