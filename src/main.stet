// The command line: it runs a command, and turns each failure into a message and an exit code.
import cli
import io
import system
import ./cell
import ./ranking { Policy }
import ./report

// Edits grasp rules, and shows how they change the top grasp in each recorded scene.
data Options {
  cell: cli.File?,  // the cell's folder, if it isn't the current one
  full: Bool,       // list every candidate, and not just the top choice
  command: Command,
}

type Command =
  | rank  // rank the scenes by the saved sheets

Options is cli.Cli { cell as "-C --cell FOLDER", command as "COMMAND" }

const exit_refused: u8 = 1
const exit_failed: u8 = 2

// Prints nothing unless every scene can be read, so a partial report can't pass for a whole one.
fn print_changes(folder: Path, baseline: Str, before: Policy, after: Policy, is_full: Bool) {
  var text = "Top choice in each scene, compared with {baseline}:\n", changed = 0
  names = cell.scene_names(folder)
  for name in names {
    candidates = cell.read_scene(folder, name, after.products)
    comparison = report.compare(name, candidates, before, after, is_full)
    text += comparison.text
    if comparison.has_changed { changed += 1 }
  }

  text += "{changed} of {names.size.with_noun("scene", "scenes")} changed.\n"
  io.with_stdout(add => add(text))
}

fn rank(folder: Path, is_full: Bool) {
  policy = cell.read_policy(folder, cell.read_catalog(folder))
  print_changes(folder, "the planner's", Policy { products: policy.products }, policy, is_full)
}

fn run(command: Command, folder: Path, is_full: Bool) {
  match command {
    :rank => rank(folder, is_full)
  }
}

fn print_error(message: Str) { Log.line("grasp-rules: {system.unquoted_line(message)}") }

fn give_up(message: Str) -> u8 {
  print_error(message)
  exit_failed
}

fn report_refusal(refused: cell.RefusedSheet) -> u8 {
  for complaint in refused.complaints {
    print_error("{refused.name}:{complaint.line}: {complaint.message}")
  }

  print_error("the sheet is refused, so no scene was re-ranked")
  exit_refused
}

fn main() -> u8 {
  options = cli.read<Options>("grasp-rules") catch e { return cli.report(e) }
  folder: Path = if options.cell is some(named) { named.path() } else { "." }
  run(options.command, folder, options.full) catch failure {
    return match failure {
      cell.RefusedSheet(refused) => report_refusal(refused)
      cell.BadFile(bad) => give_up("{bad.name}: {bad.problem}")
      io.Error(e) => give_up("{e.unquoted()}")
    }
  }

  0
}
