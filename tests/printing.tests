// Tests how outcomes print. test/readme.stet checks that a program that adds the package can do it.

import resetword { HomeOutcome, Outcome, Plan, RoomOutcome }

test "an outcome prints as any variant does" {
  plan = Plan { inputs: [1], possibilities: [[0, 1], [1]], final_state: 1 }
  text = "Plan \{ inputs: [1], possibilities: [[0, 1], [1]], final_state: 1 }"
  outcomes: List<RoomOutcome<Outcome>> = [
    :as_usual(:shortest(plan)),
    :as_usual(:impossible),
    :no_sequence_fits(9),
  ]
  expect "{outcomes}" == "[as_usual(shortest({text})), as_usual(impossible), no_sequence_fits(9)]"

  at_home: List<HomeOutcome> = [:best_found(plan), :never_home_together(0, 1), :undecided]
  expect "{at_home}" == "[best_found({text}), never_home_together(0, 1), undecided]"
}
