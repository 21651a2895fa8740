// How outcomes and refusals print.

part of resetword

// An outcome prints as any variant does. It needs these lines because it can hold a plan's lists,
// which would make it unprintable for a program that adds the package.
Outcome is Shown {
  fn text(self) -> Text {
    match self {
      :shortest(plan) | :best_found(plan) => "{@name}({plan})"
      :never_merge(a, b) => "{@name}({a}, {b})"
      :impossible | :undecided => @name
    }
  }
}

HomeOutcome is Shown {
  fn text(self) -> Text {
    match self {
      :shortest(plan) | :best_found(plan) => "{@name}({plan})"
      :never_merge(a, b) | :never_home_together(a, b) => "{@name}({a}, {b})"
      :no_way_home(start) => "{@name}({start})"
      :impossible | :undecided => @name
    }
  }
}

RoomOutcome<Answer: Shown> is Shown {
  fn text(self) -> Text {
    match self {
      :as_usual(answer) => "{@name}({answer})"
      :no_sequence_fits(length) | :none_found_to_fit(length) => "{@name}({length})"
    }
  }
}

StartsError is Shown {
  fn text(self) -> Text {
    match self {
      :no_starts => "there are no starting states"
      :unknown_start(state) => "starting state {state} isn't in the table"
    }
  }
}

HomesError is Shown {
  fn text(self) -> Text {
    match self {
      :no_homes => "there are no homes"
      :unknown_home(state) => "home {state} isn't in the table"
    }
  }
}

RoomError is Shown {
  fn text(self) -> Text {
    match self {
      :negative_room(room) => "a room of {room} is negative"
    }
  }
}
