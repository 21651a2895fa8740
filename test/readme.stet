// Builds README.md's example of a room in a new program that adds the package, as the README says
// to. Such a program can do less with the package's types than the package's own tests can.

import exec { Start, any_argument }
import io

// Copies the package without its `must` lines. They'd have `stet add` spend over a minute on proofs
// that `stet prove` makes anyway.
fn copy_package(folder: Path) {
  _ = exec.output("cp -R package.stet src {any_argument(folder)}")
  lines = io.read_text("resetword.stet").lines().filter(line => not line.starts_with("must "))
  io.save("{folder}/resetword.stet", lines.join("\n"))
}

fn output_of(source: Str, project: Path) -> Text {
  io.save("{project}/src/main.stet", source)
  exec.output("stet run", Start { folder: project })
}

fn examples_in(readme: Str) -> List<Text> {
  readme.split_text("```stet\n").list()[1..].map(rest => Text(rest.cut_text("```").0))
}

fn main() {
  examples = examples_in(io.read_text("README.md"))
  io.with_temp_folder(folder => {
    package: Path = "{folder}/resetword"
    project: Path = "{folder}/importer"
    io.make_folders(package)
    copy_package(package)
    _ = exec.output("stet new {any_argument(project)} tool empty")
    _ = exec.output("stet add {any_argument(package)} local/resetword", Start { folder: project })

    printed = output_of(examples[2], project)
    if printed != "no sequence fits, and one needs 9\n" { panic("it prints {printed}") }
  })
}
