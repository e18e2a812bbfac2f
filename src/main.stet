// The command line: it runs a command, and turns each failure into a message and an exit code.
import cli
import io
import system
import tasks
import unix
import user
import ./catalog { Owner }
import ./cell
import ./drafts
import ./editing
import ./interrupts
import ./layout
import ./links
import ./messages { tell }
import ./ranking { Policy }
import ./report
import ./saving
import ./sheet_text
import ./survey { Survey }
import ./warnings

// Only text that was accepted as a sheet, for the products that it covers, is saved as one.
claim before saving.save_sheet(folder, owner, _, text, _) {
  last links.covered_products(folder, owner) returned products
    and sheet_text.parse(text.utf8_lossy(), products) returned _
}

// They're the products in the catalog as it was read after the editor last closed.
claim before saving.save_sheet(_, _, _, _, _) {
  after user.any_editor returned _ { cell.read_catalog returned _ }
}

// A save is checked against that same sheet as it was before the editor opened.
claim before saving.save_sheet(folder, owner, opened, _, _) {
  last saving.snapshot_sheet(folder, owner) returned seen and identical(seen, opened)
}

claim before saving.snapshot_sheet(_, _) { editing.revise never called }

// The editor is only started on a sheet that can be shown without replacing any of its bytes.
claim before editing.revise(_, _, _) {
  last saving.snapshot_sheet returned seen and if seen.bytes is some(bytes) { is_utf8(bytes) }
}

// A scene is ranked as it was read, by the catalog and the sheets as they were read after any edit.
claim before report.compare(_, candidates, _, after, _) {
  (last cell.read_scene returned recorded and identical(recorded, candidates))
    and last cell.read_policy returned saved
    and identical(saved, after)
}

// `show` goes by the same catalog and sheets as a ranking does.
claim before Survey.new(_, policy) {
  last cell.read_policy returned saved and identical(saved, policy)
}

claim before editing.revise(_, _, _) { cell.read_policy never called }
claim before saving.save_sheet(_, _, _, _, _) { cell.read_policy never called }

claim never uses files except [
  files.read,
  saving.wait_to_save,
  saving.wait_to_undo,
  saving.save_sheet,
  saving.sync_sheet,
  drafts.save_draft,
  user.any_editor,
]

// Edits grasp rules, and shows how they change the top grasp in each recorded scene.
data Options {
  cell: cli.File?,  // the cell's folder, if it isn't the current one
  full: Bool,       // list every candidate, and not just the top choice or the counts
  command: Command,
}

type Command =
  | product(name: Text)  // edit a product's sheet, and re-rank the scenes
  | family(name: Text)   // edit a family's sheet, and re-rank the scenes
  | undo(Undo)           // take back a sheet's last edit, and re-rank the scenes
  | rank                 // rank the scenes by the saved sheets
  | show(name: Text)     // list a product's rules in millimeters, and the grasps in each

type Undo =
  | product(name: Text)  // take back the last edit of a product's sheet, and re-rank
  | family(name: Text)   // take back the last edit of a family's sheet, and re-rank

Options is cli.Cli { cell as "-C --cell FOLDER", command as "COMMAND" }

const exit_refused: u8 = 1
const exit_failed: u8 = 2

// `grasped` has the products that have a grasp in some scene.
fn print_with_warnings(folder: Path, policy: Policy, grasped: Set<Text>, text: Str) {
  warnings.warn_before_report(folder, policy, grasped)
  io.with_stdout(add => add(text))
}

// Prints nothing unless every scene can be read, so a partial report can't pass for a whole one.
fn print_changes(folder: Path, baseline: Str, before: Policy, after: Policy, is_full: Bool) {
  var text = "Top choice in each scene, compared with {baseline}:\n", changed = 0
  var grasped = Set<Text>()
  names = cell.scene_names(folder)
  for name in names {
    candidates = cell.read_scene(folder, name, after.products)
    for candidate in candidates { grasped.add(candidate.product) }
    comparison = report.compare(name, candidates, before, after, is_full)
    text += comparison.text
    if comparison.has_changed { changed += 1 }
  }

  text += "{changed.with_commas()} of {names.size.with_noun("scene", "scenes")} changed.\n"
  print_with_warnings(folder, after, grasped, text)
}

fn compare_with_planner(folder: Path, policy: Policy, is_full: Bool) {
  print_changes(folder, "the planner's", Policy { products: policy.products }, policy, is_full)
}

fn check_known(folder: Path, owner: Owner) {
  if not cell.read_catalog(folder).has(owner) {
    fail layout.BadFile { name: "products.json", problem: "there's no {owner.title()}" }
  }
}

fn show(folder: Path, product: Str, is_full: Bool) {
  claim never uses files except [files.read]

  check_known(folder, Owner { scope: :product, name: product })
  policy = cell.read_policy(folder)
  var survey = Survey.new(product, policy), grasped = Set<Text>()
  for name in cell.scene_names(folder) {
    candidates = cell.read_scene(folder, name, policy.products)
    for candidate in candidates { grasped.add(candidate.product) }
    survey.add_scene(name, candidates, policy, is_full)
  }

  print_with_warnings(folder, policy, grasped, survey.text(policy))
}

// Fails unless the text suits the sheet's products as they are now. `name` is the text's file.
fn check_text(folder: Path, owner: Owner, text: Str, name: Str) {
  complaints = editing.complaints_about(text, links.covered_products(folder, owner))
  if not complaints.is_empty() { fail cell.RefusedSheet { name, complaints } }
}

// Returns the text that was saved before the edit, which is empty if there was none.
fn edit_sheet(folder: Path, owner: Owner) -> Text {
  opened = saving.snapshot_sheet(folder, owner)
  saved = if opened.bytes is some(bytes) { cell.text_to_edit(owner, bytes) } else { "" }
  original = if opened.bytes is none {
    editing.template(owner)
  } else {
    editing.without_complaints(saved)
  }

  var text = copy original
  {
    products = editing.revise(edit text, folder, owner) catch sheet_text.Refused(refused) {
      fail cell.RefusedSheet { name: layout.sheet_name(owner), complaints: refused.complaints }
    }

    // Tidying a sheet for the editor may be all that it took to mend it.
    if text != original or not editing.complaints_about(saved, products).is_empty() {
      turn = saving.wait_to_save(folder)

      // The wait can be long, and a link may have been made meanwhile.
      if not links.linked_owners(folder, owner).is_empty() {
        check_text(folder, owner, text, layout.sheet_name(owner))
      }

      // A save that was canceled partway could leave it in doubt whether the sheet was replaced.
      tasks.uncanceled(forever, () => saving.save_sheet(folder, owner, opened, text, turn))
      tell("saved {layout.sheet_name(owner)}")
      cell.warn_of_replaced_characters(owner, text)
    } else if opened.bytes is not none {
      saving.sync_sheet(folder, owner)
    }
  } catch failure {
    if text != original { drafts.keep(folder, owner, text) }
    fail failure
  }

  saved
}

// Swaps the sheet's text with its copy's, and returns the text that the sheet had.
fn undo_sheet(folder: Path, owner: Owner) -> Text {
  turn = saving.wait_to_undo(folder, owner)
  opened = saving.snapshot_sheet(folder, owner)
  kept = saving.read_copy(folder, owner, opened) else fail saving.NothingToUndo { owner }

  // The edit may have mended a broken sheet, or products.json may have changed since.
  check_text(folder, owner, kept.utf8_lossy(), layout.copy_name(owner))
  saving.save_sheet(folder, owner, opened, kept, turn)
  tell("restored {layout.sheet_name(owner)}")
  (opened.bytes else []).utf8_lossy()
}

// Puts the old text back in place of the edited sheet, under each name that leads to it.
fn policy_before(folder: Path, edited: Owner, old_text: Str, after: Policy) -> Policy {
  var before = copy after
  before.sheets[edited] = sheet_text.parse(old_text, after.products.products_of(edited))
  for other, _ in after.sheets {
    if other != edited and links.share_a_sheet(folder, edited, other) {
      before.sheets[other] = sheet_text.parse(old_text, after.products.products_of(other))
    }
  }

  before
}

fn compare_with_old_text(folder: Path, owner: Owner, old_text: Str, is_full: Bool) {
  after = cell.read_policy(folder)

  // A sheet that was refused never had a ranking to compare with.
  before = policy_before(folder, owner, old_text, after) catch sheet_text.Refused(_) {
    return compare_with_planner(folder, after, is_full)
  }

  print_changes(folder, "the one before this edit", before, after, is_full)
}

fn edit_and_rank(folder: Path, owner: Owner, is_full: Bool) {
  // No scene is re-ranked after the operator gives up on a refused sheet.
  claim before ranking.rank(_, _) { editing.revise returned _ }

  check_known(folder, owner)
  links.check_not_hard_linked(folder, owner)
  old_text = interrupts.cancel_at_signal(() => edit_sheet(folder, owner))
  compare_with_old_text(folder, owner, old_text, is_full)
}

fn undo_and_rank(folder: Path, owner: Owner, is_full: Bool) {
  claim never uses programs
  claim never uses files except [files.read, saving.wait_to_undo, saving.save_sheet]

  // Only the named sheet is saved, and it gets the very bytes that were read as its copy.
  claim before saving.save_sheet(saved_in, saved_for, _, text, _) {
    saved_in == folder
      and saved_for == owner
      and last saving.read_copy(folder, owner, _) returned some(kept)
      and kept == text
  }

  // No scene is re-ranked unless the undo was saved.
  claim before ranking.rank(_, _) { saving.save_sheet returned _ }

  check_known(folder, owner)
  links.check_not_hard_linked(folder, owner)
  compare_with_old_text(folder, owner, undo_sheet(folder, owner), is_full)
}

fn run(command: Command, folder: Path, is_full: Bool) {
  match command {
    :product(name) => edit_and_rank(folder, Owner { scope: :product, name }, is_full)
    :family(name) => edit_and_rank(folder, Owner { scope: :family, name }, is_full)
    :undo(:product(name)) => undo_and_rank(folder, Owner { scope: :product, name }, is_full)
    :undo(:family(name)) => undo_and_rank(folder, Owner { scope: :family, name }, is_full)
    :rank => compare_with_planner(folder, cell.read_policy(folder), is_full)
    :show(name) => show(folder, name, is_full)
  }
}

fn give_up(message: Str) -> u8 {
  tell(message)
  exit_failed
}

fn report_refusal(refused: cell.RefusedSheet) -> u8 {
  for complaint in refused.complaints {
    tell("{refused.name}:{complaint.line}: {complaint.message}")
  }

  tell("the sheet is refused, so no scene was re-ranked")
  exit_refused
}

// Shells expect a program to end by the signal that it received.
fn end_by(signal: unix.SignalKind) -> u8 {
  tell("interrupted, so no scene was re-ranked")
  Signals.exit_with_signal(signal)
  signal.exit_code()
}

fn editor_message(failure: editing.EditorFailure) -> Text {
  match failure {
    :no_editor => "set VISUAL or EDITOR to your text editor"
    :failed => "the editor failed, so the sheet wasn't saved"
    :draft_left(path) => "the editor failed, so the sheet wasn't saved. What it wrote is in {path}"
  }
}

fn main() -> u8 {
  options = cli.read<Options>("grasp-rules") catch e { return cli.report(e) }
  folder: Path = if options.cell is some(named) { named.path() } else { "." }
  run(options.command, folder, options.full) catch failure {
    return match failure {
      cell.RefusedSheet(refused) => report_refusal(refused)
      layout.BadFile(bad) => give_up("{bad.name}: {bad.problem}")
      saving.NothingToUndo(nothing) => give_up("nothing to undo for {nothing.owner.title()}")
      editing.EditorFailure(e) => give_up(editor_message(e))
      interrupts.Interrupted(interrupted) => end_by(interrupted.signal)
      io.Error(e) => give_up("{e.unquoted()}")
    }
  }

  0
}
