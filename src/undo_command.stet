// The `undo` command, which swaps a sheet with its copy and re-ranks the scenes.
import ./catalog { Owner }
import ./cell
import ./cell_report
import ./layout { copy_name, sheet_name }
import ./links
import ./messages { tell }
import ./ranking
import ./saving

// Swaps the sheet's text with its copy's, and returns the text that the sheet had.
fn undo_sheet(folder: Path, owner: Owner) -> Text {
  turn = saving.wait_to_undo(folder, owner)
  snapshot = saving.snapshot_sheet(folder, owner)
  kept = saving.read_copy(folder, owner, snapshot) else fail saving.NothingToUndo { owner }

  // The edit may have mended a broken sheet, or products.json may have changed since.
  products = links.covered_products(folder, owner)
  _ = cell.parse_sheet(copy_name(owner), kept.utf8_lossy(), products)

  saving.save_sheet(folder, owner, snapshot, kept, turn)
  tell("restored {sheet_name(owner)}")
  (snapshot.bytes else []).utf8_lossy()
}

pub fn run(folder: Path, owner: Owner, is_full: Bool) {
  claim never uses programs
  claim never uses files except [files.read, saving.wait_to_undo, saving.save_sheet]

  // Only the named sheet is saved, and it gets the very bytes that were read as its copy.
  claim before saving.save_sheet(saved_in, saved_for, _, text, _) {
    saved_in == folder
      and saved_for == owner
      and last saving.read_copy(folder, owner, _) returned some(kept)
      and kept == text
  }

  // No scene is re-ranked unless the undo was saved.
  claim before ranking.rank(_, _) { saving.save_sheet returned _ }

  cell.check_known(folder, owner)

  // A hard link is reported even if there's no copy, or the copy would be refused.
  links.check_not_hard_linked(folder, owner)

  cell_report.compare_with_old_text(folder, owner, undo_sheet(folder, owner), is_full)
}
