# Reviews

## 2027-01-09, of 120e2fd
One bug, in README.md's example of a room. I saw no wrong answer from the package.

### Bug: the example under "When it won't fit" doesn't build for a program that adds the package
- **Input.** Make a project with `stet new ex tool`, run `stet add PATH/TO/THIS/FOLDER local/resetword` as README.md says, put the example in src/main.stet unchanged, and run `stet build`.
- **The right answer.** It builds, and prints `no sequence fits, and one needs 9`. SPEC.md asks for a package that other programs import, the ticket asks for the room to be documented, and this is README.md's only example of it.
- **What happened.** The build fails at `Console.print("there's no plan: {other}")`, with ``src/main.stet:8:58: error: not-printable: A `local/resetword.…` can't be interpolated``. Such a program can't print a `HomeOutcome` or a `Plan` either. The other two examples build and print what they show. So does this one inside this repository, with `import resetword`.

### Gaps for the owner to decide
README.md, NOTES.md or a signature allows each of these, but they could hurt a user. Every state is a start, and the effort is the default, unless it says otherwise.

1. **With homes, more effort can lose a plan that fitted,** though more effort is what README.md and the demo advise. Take this maze, with home 0 and a room of 17. An effort of 64,000 gives a plan of 17 inputs, but 128,000 gives `:none_found_to_fit(18)`. (The default finds the shortest, which has 12.) So someone who orders the belt that they were told to, and also raises the effort, can be left without a plan. It happened on 18 of about 2,250 small machines with a home, and never without homes.

   `[[5,0,0,0],[1,2,1,1],[7,3,2,1],[8,4,3,2],[9,4,4,3],[10,6,0,5],[11,6,6,5],[12,8,2,7],[13,9,3,7],[14,9,4,8],[15,11,5,10],[16,11,6,10],[18,13,7,12],[19,14,8,12],[20,14,9,13],[15,16,10,15],[16,17,11,15],[17,18,17,16],[18,19,12,17],[19,20,13,18],[20,20,14,19]]`
2. **The length to order can be twice what's needed, on a simple machine.** A slider of 1,200 states, with home 1199 and a room of 1,199, gives `:none_found_to_fit(2398)`, though pressing "up" 1,199 times works. The plan goes all the way down first. Ten times the effort finds the short one, as the default does for 1,000 states. This bears on the open question in NOTES.md, since the ticket's wording would say here that no sequence fits.
3. **An effort that's negative, or above 2^56, panics in the caller,** with `not a valid Size`. That includes `Int.max_value()`, an obvious way to ask for no limit. The signature says `Size`, but a negative room gets a refusal, and NOTES.md's rule 10 has no such exception.
4. **A plan that's withheld still takes all of its memory.** Černý's machine of 1,400 states, with a room of 100, takes 6 GB and 11 s to say `:none_found_to_fit(7923382)`. The owner settled that a plan holds its possibilities, but here none is returned.

Two gaps that the owner has already settled are as described. A wheel of 10,000 states, with 5,000 starts and 52 inputs, is `:undecided` though two inputs would do. One start on a slider of 30,000 states takes 5 GB and 18 s for a plan with no inputs.

### What I tried
All of it went through a program that added the package with `stet add`.
- 216,000 questions against a separate model in Python: 12,000 machines of up to 10 states and 0 to 4 inputs, some with forbidden moves, scrap bins, repeated starts or homes, each at nine efforts from 0 to 2^56, with and without a room. Every plan, possibility, length and blamed start or pair was right.
- Sixteen efforts on each of 3,000 random machines and mazes, comparing the plans' lengths.
- About 80 larger machines, most of them with 100 to 10,000 states: sliders, wheels, shift registers, shuffles, mazes, floors with a pit or a stairwell, and random tables with up to 20,000 inputs. Time and memory were in line with README.md, and none took more than 30 s.
- The refusals at the ends of Int's range, an empty table, a million repeated starts and homes, README.md's three examples, and the demo.

## 2027-01-09, of a00f9f4
A second review of the same code, looking where the first didn't. I found no new bug, and saw no wrong answer. The bug above is still there: README.md's example of a room doesn't build for a program that adds the package.

### Gaps for the owner to decide
README.md or NOTES.md allows each of these, but they could hurt a user. Every state is a start, and the effort is the default, unless it says otherwise. The wheel of n states is Černý's, in which state s has the row `[(s + 1) % n, max(s, 1)]`.

1. **Adding an input that's forbidden in some states can lose the plan, on a machine of only 50 states.** The wheel of 50 gets 4,567 inputs at once, at an effort of 0. Give it a third input, "clear", which takes any state to 0 but is forbidden in states 25 to 49. The old plan still works, since it never uses that input, but the answer is now `:undecided`. README.md allows that wherever a move is forbidden, but only warns of it at the default effort "with thousands of starts".
   - Ten times the effort gets 10,390 inputs, in 17 s and 1.3 GB. With 100 states, and "clear" forbidden in 50 to 99, that effort is still `:undecided`.
   - One forbidden move can do it. Give a wheel of 1,000 states an input that turns it back, and it gets 1,997 inputs in 0.1 s. Add "clear", forbidden only in state 500, and it's `:undecided`.
2. **Such an input, or one that leads to a scrap bin, can also make the plan many times longer,** and so the belt that a user is told to order.
   - The wheel of 48 gets 4,210 inputs at an effort of 0. With "clear" forbidden in states 24 to 47, it gets 32,788 at the default.
   - Nothing has to be forbidden. Take the wheel of 50 with starts 0 to 49 and home 1, and let "clear" drop states 25 to 49 into a bin, state 50, which no input leaves. It gets 51,363 inputs. Without that input it gets 4,567 at an effort of 0, and 2,401 are enough.
3. **A room that's hopelessly small is still told that a sequence may fit.** The wheel of 30 with a room of 5 gives `:none_found_to_fit(871)`, for which README.md's example and the demo advise more effort. Ten times the effort takes 16 s and 1.6 GB to give `:none_found_to_fit(862)`. Yet starts 1 and 16 alone need 435 inputs, which the table of pairs shows before any search. The ticket's "no sequence fits" would be true here, so this bears on the open question in NOTES.md.

### What I tried
Apart from the tests in the last line, all of it went through programs that added the package with `stet add`.
- 3,000 machines of 11 to 16 states, whose inputs are nearly shuffles so that their plans are long, against a separate model in Python. Some had forbidden moves, bins or homes. Every outcome, shortest length and blamed start or pair was right, and so were 4,154 questions with a room that just fits or is one short.
- Those machines and 200 larger ones, against the package as it was before the ticket (169d705). The answers were the same, and took as long. The ticket's cases 1 to 6 also give what it says.
- Over 150 larger questions: gantries and lifts with interlocks, a slider with backlash, wheels with ramps, inputs that are partly forbidden, a few starts among many states, and tables with both thousands of states and up to 2,000 inputs. At the default effort or less, the slowest took 99 s, for 10,000 states and 21 shuffling inputs. Most of that is the table of pairs, which grows with the inputs as README.md says.
- What else an importer does: catching and printing errors, comparing outcomes, sharing a machine among tasks, `stet release` and `stet prove deps`. All worked.
- The package's own tests, built as JavaScript and as Wasm. All 84 passed in each.
