// The `product` and `family` commands, which edit a sheet, save it and re-rank the scenes.
import tasks
import ./catalog { Owner }
import ./cell
import ./cell_report
import ./drafts
import ./editing
import ./interrupts
import ./layout { BadFile, sheet_name }
import ./links
import ./messages { tell, warn }
import ./ranking
import ./saving
import ./sheet_text

// Ranking can pass over a comment that isn't UTF-8, but an edit would save it spoiled.
fn text_to_edit(owner: Owner, bytes: [u8]) -> Text {
  claim succeeds == is_utf8(bytes)
  claim if succeeds { result.bytes == bytes }

  if bytes.utf8() is some(text) { return text }
  index = bytes.split('\n').list().find_where(line => line.utf8() is none)
    else panic("lines that are all UTF-8 join up to UTF-8")
  fail BadFile {
    name: "{sheet_name(owner)}:{index + 1}",
    problem: "isn't UTF-8, so the sheet wasn't opened",
  }
}

// What an editor writes comes back with U+FFFD in place of any bytes that aren't UTF-8.
fn warn_of_replaced_characters(owner: Owner, text: Str) {
  for index, line in text.lines() {
    if line.contains("\u{fffd}") {
      warn("{sheet_name(owner)}:{index + 1}: has a character that couldn't be read as UTF-8")
    }
  }
}

// Fails unless the text suits the sheet's products as they are now. `name` is the text's file.
fn check_text(folder: Path, owner: Owner, text: Str, name: Str) {
  complaints = editing.complaints_about(text, links.covered_products(folder, owner))
  if not complaints.is_empty() { fail cell.RefusedSheet { name, complaints } }
}

// Returns the text that was saved before the edit, which is empty if there was none.
fn edit_sheet(folder: Path, owner: Owner) -> Text {
  opened = saving.snapshot_sheet(folder, owner)
  saved = if opened.bytes is some(bytes) { text_to_edit(owner, bytes) } else { "" }
  original = if opened.bytes is none {
    editing.template(owner)
  } else {
    editing.without_complaints(saved)
  }

  var text = copy original
  {
    products = editing.revise(edit text, folder, owner) catch sheet_text.Refused(refused) {
      fail cell.RefusedSheet { name: sheet_name(owner), complaints: refused.complaints }
    }

    // Tidying a sheet for the editor may be all that it took to mend it.
    if text != original or not editing.complaints_about(saved, products).is_empty() {
      turn = saving.wait_to_save(folder)

      // The wait can be long, and a link may have been made meanwhile.
      if not links.linked_owners(folder, owner).is_empty() {
        check_text(folder, owner, text, sheet_name(owner))
      }

      // A save that was canceled partway could leave it in doubt whether the sheet was replaced.
      tasks.uncanceled(forever, () => saving.save_sheet(folder, owner, opened, text, turn))
      tell("saved {sheet_name(owner)}")
      warn_of_replaced_characters(owner, text)
    } else if opened.bytes is not none {
      saving.sync_sheet(folder, owner)
    }
  } catch failure {
    if text != original { drafts.keep(folder, owner, text) }
    fail failure
  }

  saved
}

pub fn run(folder: Path, owner: Owner, is_full: Bool) {
  // No scene is re-ranked after the operator gives up on a refused sheet.
  claim before ranking.rank(_, _) { editing.revise returned _ }

  cell.check_known(folder, owner)
  links.check_not_hard_linked(folder, owner)
  old_text = interrupts.cancel_at_signal(() => edit_sheet(folder, owner))
  cell_report.compare_with_old_text(folder, owner, old_text, is_full)
}
