# Reviews

## 2027-01-09, of 120e2fd
One bug, in README.md's example of a room. I saw no wrong answer from the package.

### Bug: the example under "When it won't fit" doesn't build for a program that adds the package
- **Input.** Make a project with `stet new ex tool`, run `stet add PATH/TO/THIS/FOLDER local/resetword` as README.md says, put the example in src/main.stet unchanged, and run `stet build`.
- **The right answer.** It builds, and prints `no sequence fits, and one needs 9`. SPEC.md asks for a package that other programs import, the ticket asks for the room to be documented, and this is README.md's only example of it.
- **What happened.** The build fails at `Console.print("there's no plan: {other}")`, with ``src/main.stet:8:58: error: not-printable: A `local/resetword.…` can't be interpolated``. Such a program can't print a `HomeOutcome` or a `Plan` either. The other two examples build and print what they show. So does this one inside this repository, with `import resetword`.

### Gaps for the owner to decide
README.md, NOTES.md or a signature allows each of these, but they could hurt a user. Every state is a start, and the effort is the default, unless it says otherwise.

1. **With homes, more effort can lose a plan that fitted,** though more effort is what README.md and the demo advise. Take this maze, with home 0 and a room of 17. An effort of 64,000 gives a plan of 17 inputs, but 128,000 gives `:none_found_to_fit(18)`. (The default finds the shortest, which has 12.) So someone who orders the belt that they were told to, and also raises the effort, can be left without a plan. It happened on 18 of about 2,250 small machines with a home, and never without homes.

   `[[5,0,0,0],[1,2,1,1],[7,3,2,1],[8,4,3,2],[9,4,4,3],[10,6,0,5],[11,6,6,5],[12,8,2,7],[13,9,3,7],[14,9,4,8],[15,11,5,10],[16,11,6,10],[18,13,7,12],[19,14,8,12],[20,14,9,13],[15,16,10,15],[16,17,11,15],[17,18,17,16],[18,19,12,17],[19,20,13,18],[20,20,14,19]]`
2. **The length to order can be twice what's needed, on a simple machine.** A slider of 1,200 states, with home 1199 and a room of 1,199, gives `:none_found_to_fit(2398)`, though pressing "up" 1,199 times works. The plan goes all the way down first. Ten times the effort finds the short one, as the default does for 1,000 states. This bears on the open question in NOTES.md, since the ticket's wording would say here that no sequence fits.
3. **An effort that's negative, or above 2^56, panics in the caller,** with `not a valid Size`. That includes `Int.max_value()`, an obvious way to ask for no limit. The signature says `Size`, but a negative room gets a refusal, and NOTES.md's rule 10 has no such exception.
4. **A plan that's withheld still takes all of its memory.** Černý's machine of 1,400 states, with a room of 100, takes 6 GB and 11 s to say `:none_found_to_fit(7923382)`. The owner settled that a plan holds its possibilities, but here none is returned.

Two gaps that the owner has already settled are as described. A wheel of 10,000 states, with 5,000 starts and 52 inputs, is `:undecided` though two inputs would do. One start on a slider of 30,000 states takes 5 GB and 18 s for a plan with no inputs.

### What I tried
All of it went through a program that added the package with `stet add`.
- 216,000 questions against a separate model in Python: 12,000 machines of up to 10 states and 0 to 4 inputs, some with forbidden moves, scrap bins, repeated starts or homes, each at nine efforts from 0 to 2^56, with and without a room. Every plan, possibility, length and blamed start or pair was right.
- Sixteen efforts on each of 3,000 random machines and mazes, comparing the plans' lengths.
- About 80 larger machines, most of them with 100 to 10,000 states: sliders, wheels, shift registers, shuffles, mazes, floors with a pit or a stairwell, and random tables with up to 20,000 inputs. Time and memory were in line with README.md, and none took more than 30 s.
- The refusals at the ends of Int's range, an empty table, a million repeated starts and homes, README.md's three examples, and the demo.
