// Runs each of README.md's examples in a new program that adds the package, as the README says to.
// Such a program can do less with the package's types than the package's own tests can.

import exec { Start, any_argument }
import io

// This is one more example, which prints each kind of value that the package returns or fails with.
const printing = """
  import local/resetword \{
    HomesError, Machine, Move, RoomError, StartsError, TableError, find_reset, find_reset_to,
    find_reset_to_within, find_reset_within,
  }

  fn main() \{
    one = Machine([[0]])
    :shortest(plan) = find_reset(one, [0]) else return
    Console.print("\{plan}")  // Plan \{ inputs: [], possibilities: [[0]], final_state: 0 }

    two = Machine([[0], [1]])
    Console.print("\{find_reset(two, [0, 1])}")  // never_merge(0, 1)
    Console.print("\{find_reset_to(two, [0], [1])}")  // no_way_home(0)
    Console.print("\{find_reset_within(two, [0, 1], 0)}")  // as_usual(never_merge(0, 1))
    Console.print("\{find_reset_to_within(two, [0], [1], 0)}")  // as_usual(no_way_home(0))
    Console.print("\{Move \{ state: 1, input: 2 }}")  // Move \{ state: 1, input: 2 }
    Console.print("\{TableError.no_states}")  // the table has no states
    Console.print("\{StartsError.no_starts}")  // there are no starting states
    Console.print("\{HomesError.no_homes}")  // there are no homes
    Console.print("\{RoomError.negative_room(-1)}")  // a room of -1 is negative
  }
  """

// Copies the package without its `must` lines. They'd have `stet add` spend over a minute on proofs
// that `stet prove` makes anyway.
fn copy_package(folder: Path) {
  _ = exec.output("cp -R package.stet src {any_argument(folder)}")
  lines = io.read_text("resetword.stet").lines().filter(line => not line.starts_with("must "))
  io.save("{folder}/resetword.stet", lines.join("\n"))
}

// An example shows each line that it prints in a comment, beside the call that prints it.
fn expect_prints_what_it_shows(example: Str, project: Path) {
  calls = example.lines().filter(line => line.contains("Console.print"))
  shown = calls.filter_map(line => line.cut_text("// ").1)

  io.save("{project}/src/main.stet", example)
  printed = exec.output("stet run", Start { folder: project })
  if printed.lines() != shown { panic("an example shows {shown}, but prints {printed}") }
}

fn examples_in(readme: Str) -> List<Text> {
  readme.split_text("```stet\n").list()[1..].map(rest => Text(rest.cut_text("```").0))
}

fn main() {
  examples = examples_in(io.read_text("README.md"))
  if examples.is_empty() { panic("no examples were found") }

  io.with_temp_folder(folder => {
    package: Path = "{folder}/resetword"
    project: Path = "{folder}/importer"
    io.make_folders(package)
    copy_package(package)
    _ = exec.output("stet new {any_argument(project)} tool empty")
    _ = exec.output("stet add {any_argument(package)} local/resetword", Start { folder: project })

    for example in examples { expect_prints_what_it_shows(example, project) }
    expect_prints_what_it_shows(printing, project)
  })
}
