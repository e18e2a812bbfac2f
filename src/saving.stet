// Replaces a sheet, and keeps the text that it held as its copy, which an undo brings back.
import file_changes { Snapshot }
import io
import ./catalog { Owner }
import ./layout {
  BadFile, check_reachable, copies_folder, copy_name, copy_path, rules_folder, sheet_folder,
  sheet_name, sheet_path, spare_path,
}
import ./links { check_not_hard_linked }
import ./messages { warn }

pub data NothingToUndo { owner: Owner }

// Reads a sheet that's about to be changed. Its bytes are none if it was never saved.
pub fn snapshot_sheet(cell: Path, owner: Owner) -> Snapshot {
  claim if succeeds {
    last file_changes.snapshot(sheet_path(cell, owner), _) returned seen and identical(result, seen)
  }

  way = [rules_folder(cell), sheet_folder(cell, owner.scope), sheet_path(cell, owner)]
  check_reachable(sheet_name(owner), way)
  file_changes.snapshot(sheet_path(cell, owner))
}

// A save changes both a sheet and its copy, so saves take turns.
pub fn wait_to_save(cell: Path) -> io.Lock {
  claim never uses files except [io.make_folders, io.lock]

  io.make_folders(copies_folder(cell))
  io.lock("{copies_folder(cell)}/")
}

// Takes the same turn, but makes no folder.
pub fn wait_to_undo(cell: Path, owner: Owner) -> io.Lock {
  claim never uses files except [files.read, io.lock]

  check_reachable(copy_name(owner), [rules_folder(cell), copies_folder(cell)])
  if io.stat(copies_folder(cell))?.kind != :folder { fail NothingToUndo { owner } }
  io.lock("{copies_folder(cell)}/")
}

// Returns none if the sheet has no copy. A save that was cut off before it replaced the sheet
// leaves the sheet's own text in the copy's file, and the real copy in the spare.
pub fn read_copy(cell: Path, owner: Owner, sheet: Snapshot) -> List<u8>? {
  kept = try file_changes.snapshot(copy_path(cell, owner)).bytes
  if kept != (sheet.bytes else []) { return kept }
  file_changes.snapshot(spare_path(cell, owner)).bytes else kept
}

fn saved_by_someone_else(owner: Owner) -> BadFile {
  BadFile { name: sheet_name(owner), problem: "someone else saved it while you were editing" }
}

// Puts the earlier copy back after a save has failed, unless that was after it replaced the sheet.
fn put_copy_back(cell: Path, owner: Owner, earlier: [u8]?, new_text: [u8]) {
  if file_changes.snapshot(sheet_path(cell, owner)).bytes == new_text { return }

  if file_changes.snapshot(copy_path(cell, owner)).bytes == earlier {
    io.remove(spare_path(cell, owner))
  } else if earlier is none {
    io.remove(copy_path(cell, owner))
  } else {
    io.rename(spare_path(cell, owner), copy_path(cell, owner))
  }
}

spec fn is_copy_or_spare(cell: Path, owner: Owner, path: Path) -> Bool {
  path == copy_path(cell, owner) or path == spare_path(cell, owner)
}

// Replaces the sheet, and keeps what it held as its copy. Fails if someone else has saved the sheet
// since the snapshot.
pub fn save_sheet(cell: Path, owner: Owner, snapshot: Snapshot, text: [u8], _turn: io.Lock) {
  claim never uses files except [
    files.read,
    sync_sheet,
    io.make_folders,
    io.save,
    io.remove,
    io.rename,
    Snapshot.replace_if_unchanged,
  ]

  claim before Snapshot.replace_if_unchanged(seen, path, bytes, _) {
    identical(seen, snapshot) and path == sheet_path(cell, owner) and bytes == text
  }

  claim if succeeds { Snapshot.replace_if_unchanged returned _ }

  // Whichever command saves it, the sheet is first found to be no other sheet's hard link.
  claim before Snapshot.replace_if_unchanged(_, _, _, _) {
    check_not_hard_linked(cell, owner) returned _
  }

  // The sheet isn't touched until its old text has been saved as the copy.
  claim before Snapshot.replace_if_unchanged(_, _, _, _) {
    last io.save(path, bytes, _) returned _
      and path == copy_path(cell, owner)
      and bytes == (snapshot.bytes else [])
  }

  // Apart from the sheet, only this owner's copy and spare are written.
  claim before io.save(path, _, _) { is_copy_or_spare(cell, owner, path) }
  claim before io.remove(path, _) { is_copy_or_spare(cell, owner, path) }
  claim before io.rename(from, to, _) {
    is_copy_or_spare(cell, owner, from) and is_copy_or_spare(cell, owner, to)
  }

  // Once the sheet has been replaced, the copy stays.
  claim if succeeds { put_copy_back never called }

  // A hard link may have been made during the wait for this turn.
  check_not_hard_linked(cell, owner)

  io.make_folders(sheet_folder(cell, owner.scope))
  if file_changes.snapshot(sheet_path(cell, owner)).bytes != snapshot.bytes {
    fail saved_by_someone_else(owner)
  }

  // The spare and the copy are about to be replaced, and may have the sheet's only synced text.
  if snapshot.bytes is not none { sync_sheet(cell, owner) }

  earlier = read_copy(cell, owner, snapshot)
  match earlier {
    some(bytes) => io.save(spare_path(cell, owner), bytes)
    none => io.remove(spare_path(cell, owner))
  }

  {
    io.save(copy_path(cell, owner), snapshot.bytes else [])
    snapshot.replace_if_unchanged(sheet_path(cell, owner), text)
  } catch failure {
    put_copy_back(cell, owner, earlier, text) catch e { warn(e.unquoted()) }
    if failure.reason is :changed { fail saved_by_someone_else(owner) }
    fail failure
  }

  // The sheet is saved, whether or not this works.
  io.remove(spare_path(cell, owner)) catch e { warn(e.unquoted()) }
}

// An earlier save may have failed after its rename, and left a sheet that a power cut would undo.
pub fn sync_sheet(cell: Path, owner: Owner) {
  claim never uses files except [io.sync, io.sync_parent]

  io.sync(sheet_path(cell, owner))
  io.sync_parent(sheet_path(cell, owner))
}
