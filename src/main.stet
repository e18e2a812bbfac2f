// The command line: it runs a command, and turns each failure into a message and an exit code.
import cli
import io
import system
import unix
import user
import ./catalog { Owner }
import ./cell
import ./cell_report
import ./drafts
import ./edit_command
import ./editing
import ./interrupts
import ./layout
import ./links
import ./messages { tell }
import ./report
import ./saving
import ./sheet_text
import ./survey { Survey }
import ./undo_command

// The claims up to the options are about every command, so they have to be in this file.

// Only text that was accepted as a sheet, for the products that it covers, is saved as one.
claim before saving.save_sheet(folder, owner, _, text, _) {
  last links.covered_products(folder, owner) returned products
    and sheet_text.parse(text.utf8_lossy(), products) returned _
}

// They're the products in the catalog as it was read after the editor last closed.
claim before saving.save_sheet(_, _, _, _, _) {
  after user.any_editor returned _ { cell.read_catalog returned _ }
}

// A save is checked against that same sheet as it was before the editor opened.
claim before saving.save_sheet(folder, owner, snapshot, _, _) {
  last saving.snapshot_sheet(folder, owner) returned seen and identical(seen, snapshot)
}

claim before saving.snapshot_sheet(_, _) { editing.revise never called }

// The editor is only started on a sheet that can be shown without replacing any of its bytes.
claim before editing.revise(_, _, _) {
  last saving.snapshot_sheet returned seen and if seen.bytes is some(bytes) { is_utf8(bytes) }
}

// A scene is ranked as it was read, by the catalog and the sheets as they were read after any edit.
claim before report.compare(_, candidates, _, after, _) {
  (last cell.read_scene returned recorded and identical(recorded, candidates))
    and last cell.read_policy returned saved
    and identical(saved, after)
}

// `show` goes by the same catalog and sheets as a ranking does.
claim before Survey.new(_, policy) {
  last cell.read_policy returned saved and identical(saved, policy)
}

claim before editing.revise(_, _, _) { cell.read_policy never called }
claim before saving.save_sheet(_, _, _, _, _) { cell.read_policy never called }

claim never uses files except [
  files.read,
  saving.wait_to_save,
  saving.wait_to_undo,
  saving.save_sheet,
  saving.sync_sheet,
  drafts.save_draft,
  user.any_editor,
]

// Edits grasp rules, and shows how they change the top grasp in each recorded scene.
data Options {
  cell: cli.File?,  // the cell's folder, if it isn't the current one
  full: Bool,       // list every candidate, and not just the top choice or the counts
  command: Command,
}

type Command =
  | product(name: Text)  // edit a product's sheet, and re-rank the scenes
  | family(name: Text)   // edit a family's sheet, and re-rank the scenes
  | undo(Undo)           // take back a sheet's last edit, and re-rank the scenes
  | rank                 // rank the scenes by the saved sheets
  | show(name: Text)     // list a product's rules in millimeters, and the grasps in each

type Undo =
  | product(name: Text)  // take back the last edit of a product's sheet, and re-rank
  | family(name: Text)   // take back the last edit of a family's sheet, and re-rank

Options is cli.Cli { cell as "-C --cell FOLDER", command as "COMMAND" }

const exit_refused: u8 = 1
const exit_failed: u8 = 2

fn run(command: Command, folder: Path, is_full: Bool) {
  match command {
    :product(name) => edit_command.run(folder, Owner { scope: :product, name }, is_full)
    :family(name) => edit_command.run(folder, Owner { scope: :family, name }, is_full)
    :undo(:product(name)) => undo_command.run(folder, Owner { scope: :product, name }, is_full)
    :undo(:family(name)) => undo_command.run(folder, Owner { scope: :family, name }, is_full)
    :rank => cell_report.rank(folder, is_full)
    :show(name) => cell_report.show(folder, name, is_full)
  }
}

fn give_up(message: Str) -> u8 {
  tell(message)
  exit_failed
}

fn report_refusal(refused: cell.RefusedSheet) -> u8 {
  for complaint in refused.complaints {
    tell("{refused.name}:{complaint.line}: {complaint.message}")
  }

  tell("the sheet is refused, so no scene was re-ranked")
  exit_refused
}

// Shells expect a program to end by the signal that it received.
fn end_by(signal: unix.SignalKind) -> u8 {
  tell("interrupted, so no scene was re-ranked")
  Signals.exit_with_signal(signal)
  signal.exit_code()
}

fn editor_message(failure: editing.EditorFailure) -> Text {
  match failure {
    :no_editor => "set VISUAL or EDITOR to your text editor"
    :failed => "the editor failed, so the sheet wasn't saved"
    :draft_left(path) => "the editor failed, so the sheet wasn't saved. What it wrote is in {path}"
  }
}

fn main() -> u8 {
  options = cli.read<Options>("grasp-rules") catch e { return cli.report(e) }
  folder: Path = if options.cell is some(named) { named.path() } else { "." }
  run(options.command, folder, options.full) catch failure {
    return match failure {
      cell.RefusedSheet(refused) => report_refusal(refused)
      layout.BadFile(bad) => give_up("{bad.name}: {bad.problem}")
      saving.NothingToUndo(nothing) => give_up("nothing to undo for {nothing.owner.title()}")
      editing.EditorFailure(e) => give_up(editor_message(e))
      interrupts.Interrupted(interrupted) => end_by(interrupted.signal)
      io.Error(e) => give_up("{e.unquoted()}")
    }
  }

  0
}
