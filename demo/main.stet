// Plugs arrive on a belt with their pins facing any way, and there's no sensor to tell which. This
// chooses the stations to put along the belt, so that every plug leaves facing a way that the
// gripper can hold. Those ways are the homes, and the most stations that the belt can hold is the
// room.

import resetword { HomeOutcome, Machine, Move, State, find_reset_to_within }

type Facing = up | right | down | left
type Station = tall_fence | low_fence | paddle

table after(station: Station, facing: Facing) -> Facing {
  // A tall fence gives any plug a quarter turn.
  :tall_fence | :up             => :right
  :tall_fence | :right          => :down
  :tall_fence | :down           => :left
  :tall_fence | :left           => :up
  // A low fence only catches pins that point down.
  :low_fence  | :down           => :left
  // A paddle stands up a plug that's on its side.
  :paddle     | :left or :right => :up
  _           | _               => facing
}

fn belt(forbidden: [(Station, Facing)]) -> Machine {
  Machine(
    Facing.all.map(facing => Station.all.map(station => Int(after(station, facing)))),
    forbidden.map(((station, facing)) => Move { state: Int(facing), input: Int(station) }),
  )
}

fn names(states: [State]) -> Text { states.map(state => Facing.all[state].name).join(", ") }

fn print_layout(title: Str, machine: Machine, homes: [Facing] = Facing.all, room: Int = 10) {
  Console.print(title)
  match find_reset_to_within(machine, machine.states(), homes.map(facing => Int(facing)), room) {
    :as_usual(outcome) => print_outcome(outcome)
    :no_sequence_fits(needed) =>
      Console.print("  No layout fits. Order a belt that holds {needed} stations.")
    :none_found_to_fit(found) =>
      Console.print("  Try more effort, or order a belt that holds {found} stations.")
  }
}

fn print_outcome(outcome: HomeOutcome) {
  match outcome {
    :shortest(plan) | :best_found(plan) => {
      for step, states in plan.possibilities {
        station = if step == 0 { "arriving" } else { Station.all[plan.inputs[step - 1]].name }
        Console.print("  {station.pad_end(12)}{names(states)}")
      }

      if outcome is :shortest(_) { Console.print("  No layout has fewer stations.") }
    }
    :never_merge(a, b) => Console.print("  These can never be lined up: {names([a, b])}.")
    :no_way_home(start) =>
      Console.print("  This can never be turned for the gripper: {names([start])}.")
    :never_home_together(a, b) =>
      Console.print("  These can be lined up, but never for the gripper: {names([a, b])}.")
    :impossible => Console.print("  No layout lines them all up.")
    :undecided => Console.print("  The search needs more effort.")
  }
}

fn main() {
  print_layout("Sturdy plugs", belt([]))
  print_layout("If the paddle would bend pins that point up", belt([(:paddle, :up)]))
  print_layout("If that belt only holds 4 stations", belt([(:paddle, :up)]), room: 4)
  print_layout("If the fences would snap pins that point down", belt([
    (:tall_fence, :down),
    (:low_fence, :down),
  ]))

  print_layout("If the gripper needs the pins to one side", belt([]), homes: [:left, :right])
  print_layout(
    "If it needs them down, and a tall fence would jam on pins that point right",
    belt([(:tall_fence, :right)]),
    homes: [:down],
  )
}
