// The `product` and `family` commands, which edit a sheet, save it and re-rank the scenes.
import file_changes { Snapshot }
import tasks
import ./catalog { Owner }
import ./cell
import ./cell_report
import ./drafts
import ./editing
import ./interrupts
import ./layout { BadFile, sheet_name }
import ./links
import ./messages { tell, warn }
import ./ranking
import ./saving

// Ranking can pass over a comment that isn't UTF-8, but an edit would save it spoiled.
fn text_to_edit(owner: Owner, bytes: [u8]) -> Text {
  claim succeeds == is_utf8(bytes)
  claim if succeeds { result.bytes == bytes }

  if bytes.utf8() is some(text) { return text }
  index = bytes.split('\n').list().find_where(line => line.utf8() is none)
    else panic("lines that are all UTF-8 join up to UTF-8")
  fail BadFile {
    name: "{sheet_name(owner)}:{index + 1}",
    problem: "isn't UTF-8, so the sheet wasn't opened",
  }
}

// What an editor writes comes back with U+FFFD in place of any bytes that aren't UTF-8.
fn warn_of_replaced_characters(owner: Owner, text: Str) {
  for index, line in text.lines() {
    if line.contains("\u{fffd}") {
      warn("{sheet_name(owner)}:{index + 1}: has a character that couldn't be read as UTF-8")
    }
  }
}

// The wait for a turn to save can be long, and a link to the sheet may have been made meanwhile.
// Its products weren't among those that the text was accepted for when the editor closed. A sheet
// with no link isn't checked again, since that can be slow.
fn check_again_if_linked(folder: Path, owner: Owner, text: Str) {
  if links.linked_owners(folder, owner).is_empty() { return }

  complaints = editing.check_interruptibly(text, links.covered_products(folder, owner))
  if not complaints.is_empty() {
    fail cell.RefusedSheet { name: sheet_name(owner), complaints }
  }
}

fn save_edit(folder: Path, owner: Owner, snapshot: Snapshot, text: Str) {
  turn = saving.wait_to_save(folder)
  check_again_if_linked(folder, owner, text)

  // A save that was canceled partway could leave it in doubt whether the sheet was replaced.
  tasks.uncanceled(forever, () => saving.save_sheet(folder, owner, snapshot, text, turn))
  tell("saved {sheet_name(owner)}")
  warn_of_replaced_characters(owner, text)
}

// Returns the text that the sheet had before the edit, which is empty if there was no sheet.
fn edit_sheet(folder: Path, owner: Owner) -> Text {
  snapshot = saving.snapshot_sheet(folder, owner)
  is_new = snapshot.bytes is none
  old_text = text_to_edit(owner, snapshot.bytes else [])
  first_shown = if is_new { editing.template(owner) } else { editing.without_complaints(old_text) }

  var typed = copy first_shown
  {
    products = editing.revise(edit typed, folder, owner)

    // Tidying a sheet for the editor may be all that it took to mend it.
    if typed != first_shown or not editing.check_interruptibly(old_text, products).is_empty() {
      save_edit(folder, owner, snapshot, typed)
    } else if not is_new {
      saving.sync_sheet(folder, owner)
    }
  } catch failure {
    if typed != first_shown { drafts.keep(folder, owner, typed) }
    fail failure
  }

  old_text
}

pub fn run(folder: Path, owner: Owner, is_full: Bool) {
  // No scene is re-ranked after the operator gives up on a refused sheet.
  claim before ranking.rank(_, _) { editing.revise returned _ }

  cell.check_known(folder, owner)

  // The operator shouldn't type an edit that can't be saved.
  links.check_not_hard_linked(folder, owner)

  old_text = interrupts.cancel_at_signal(() => edit_sheet(folder, owner))
  cell_report.compare_with_old_text(folder, owner, old_text, is_full)
}
