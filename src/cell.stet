// A picking cell's folder: its products, its recorded scenes and its rule sheets.
import file_changes { Snapshot }
import io
import system
import ./catalog { Catalog, Owner, Product }
import ./fitting { FittedSheet, WrittenRule }
import ./layout {
  BadFile, check_reachable, copies_folder, copy_name, copy_path, is_hidden, rules_folder,
  sheet_folder, sheet_folder_name, sheet_name, sheet_path, spare_path,
}
import ./links { check_not_hard_linked }
import ./messages { warn }
import ./ranking { Policy }
import ./scenes { Candidate }
import ./sheet_text { Complaint }
import ./verdicts { Scope }

pub data RefusedSheet { name: Text, complaints: List<Complaint> }

pub data NothingToUndo { owner: Owner }

pub fn read_catalog(cell: Path) -> Catalog {
  source = io.read("{cell}/products.json")
  catalog.parse(source) catch e {
    // The error's own text would hide the product's name.
    place = if e.path.is_empty() { "" } else { "{e.path}: " }
    fail BadFile { name: "products.json", problem: "{place}{e.reason}" }
  }
}

// The folder for the owner's sheet was missing, or was listed and didn't have that file.
spec fn was_found_absent(cell: Path, owner: Owner) -> Bool {
  folder = sheet_folder(cell, owner.scope)
  io.list_names(folder) failed io.Error { reason: :missing, .. }
    or any io.list_names(listed) returned files {
      listed == folder and not files.has("{owner.name}.rules")
    }
}

spec fn are_rules_in(bytes: [u8], rules: [WrittenRule]) -> Bool {
  opaque

  any text: Text {
    text == bytes.utf8_lossy() and sheet_text.are_rules_of(text.lines(), rules)
  }
}

// The owner's file was read, and these are the rules in it.
spec fn was_read(cell: Path, owner: Owner, rules: [WrittenRule]) -> Bool {
  any io.read(path, _) returned bytes {
    path == sheet_path(cell, owner) and are_rules_in(bytes, rules)
  }
}

pub fn owners_with_sheets(cell: Path, scope: Scope) -> List<Owner> {
  claim if succeeds {
    every owner: Owner {
      if owner.scope == scope { result.has(owner) or was_found_absent(cell, owner) }
    }
  }

  files = io.list_names(sheet_folder(cell, scope)) catch io.Error { reason: :missing, .. } {
    check_reachable(sheet_folder_name(scope), [rules_folder(cell), sheet_folder(cell, scope)])
    return []
  }

  files.filter_map(file => Owner { scope, name: try file.strip_suffix(".rules") })
}

fn read_sheet(cell: Path, owner: Owner, products: [Product]) -> FittedSheet {
  claim if succeeds { was_read(cell, owner, result.written) }
  claim if succeeds {
    every product in products { result.fits(product.extent) }
  }

  text = io.read(sheet_path(cell, owner)).utf8_lossy()
  sheet_text.parse(text, products) catch refused {
    fail RefusedSheet { name: sheet_name(owner), complaints: refused.complaints }
  }
}

// Reads the catalog and every sheet, and fails at the first that's refused.
pub fn read_policy(cell: Path) -> Policy {
  claim if succeeds {
    last read_catalog(cell) returned products and identical(result.products, products)
  }

  // Every sheet that was saved for a product or family in the catalog reaches the policy, whole.
  claim if succeeds {
    every owner: Owner {
      if result.products.has(owner) { result.sheets.has(owner) or was_found_absent(cell, owner) }
    }
  }

  claim if succeeds {
    every owner, sheet in result.sheets { was_read(cell, owner, sheet.written) }
  }

  // Each is placed for every product that it covers, whether or not that's in a scene.
  claim if succeeds {
    every product, _ in result.products.families { result.is_fitted_to(product) }
  }

  var policy = Policy { products: read_catalog(cell) }
  owners = owners_with_sheets(cell, :product) + owners_with_sheets(cell, :family)
  for index, owner in owners {
    invariant every done in owners[..index] {
      if policy.products.has(done) { policy.sheets.has(done) }
    }

    // A product that was renamed would otherwise lose its rules without a word.
    if not policy.products.has(owner) {
      if is_hidden("{owner.name}.rules") { continue }
      warn("{sheet_name(owner)} isn't used, since products.json has no such {owner.scope.name}")
      continue
    }

    policy.sheets[owner] = read_sheet(cell, owner, policy.products.products_of(owner))
  }

  policy
}

// Reads a sheet that's about to be changed. Its bytes are none if it was never saved.
pub fn snapshot_sheet(cell: Path, owner: Owner) -> Snapshot {
  claim if succeeds {
    last file_changes.snapshot(sheet_path(cell, owner), _) returned seen and identical(result, seen)
  }

  way = [rules_folder(cell), sheet_folder(cell, owner.scope), sheet_path(cell, owner)]
  check_reachable(sheet_name(owner), way)
  file_changes.snapshot(sheet_path(cell, owner))
}

// Ranking can pass over a comment that isn't UTF-8, but an edit would save it spoiled.
pub fn text_to_edit(owner: Owner, bytes: [u8]) -> Text {
  claim succeeds == is_utf8(bytes)
  claim if succeeds { result.bytes == bytes }

  if bytes.utf8() is some(text) { return text }
  index = bytes.split('\n').list().find_where(line => line.utf8() is none)
    else panic("lines that are all UTF-8 join up to UTF-8")
  fail BadFile {
    name: "{sheet_name(owner)}:{index + 1}",
    problem: "isn't UTF-8, so the sheet wasn't opened",
  }
}

// What an editor writes comes back with U+FFFD in place of any bytes that aren't UTF-8.
pub fn warn_of_replaced_characters(owner: Owner, text: Str) {
  for index, line in text.lines() {
    if line.contains("\u{fffd}") {
      warn("{sheet_name(owner)}:{index + 1}: has a character that couldn't be read as UTF-8")
    }
  }
}

// A save changes both a sheet and its copy, so saves take turns.
pub fn wait_to_save(cell: Path) -> io.Lock {
  claim never uses files except [io.make_folders, io.lock]

  io.make_folders(copies_folder(cell))
  io.lock("{copies_folder(cell)}/")
}

// Takes the same turn, but makes no folder.
pub fn wait_to_undo(cell: Path, owner: Owner) -> io.Lock {
  claim never uses files except [files.read, io.lock]

  check_reachable(copy_name(owner), [rules_folder(cell), copies_folder(cell)])
  if io.stat(copies_folder(cell))?.kind != :folder { fail NothingToUndo { owner } }
  io.lock("{copies_folder(cell)}/")
}

// Returns none if the sheet has no copy. A save that was cut off before it replaced the sheet
// leaves the sheet's own text in the copy's file, and the real copy in the spare.
pub fn read_copy(cell: Path, owner: Owner, sheet: Snapshot) -> List<u8>? {
  kept = try file_changes.snapshot(copy_path(cell, owner)).bytes
  if kept != (sheet.bytes else []) { return kept }
  file_changes.snapshot(spare_path(cell, owner)).bytes else kept
}

fn saved_by_someone_else(owner: Owner) -> BadFile {
  BadFile { name: sheet_name(owner), problem: "someone else saved it while you were editing" }
}

// Puts the earlier copy back after a save has failed, unless that was after it replaced the sheet.
fn put_copy_back(cell: Path, owner: Owner, earlier: [u8]?, new_text: [u8]) {
  if file_changes.snapshot(sheet_path(cell, owner)).bytes == new_text { return }

  if file_changes.snapshot(copy_path(cell, owner)).bytes == earlier {
    io.remove(spare_path(cell, owner))
  } else if earlier is none {
    io.remove(copy_path(cell, owner))
  } else {
    io.rename(spare_path(cell, owner), copy_path(cell, owner))
  }
}

spec fn is_copy_or_spare(cell: Path, owner: Owner, path: Path) -> Bool {
  path == copy_path(cell, owner) or path == spare_path(cell, owner)
}

// Replaces the sheet, and keeps what it held as its copy. Fails if someone else has saved the sheet
// since the snapshot.
pub fn save_sheet(cell: Path, owner: Owner, opened: Snapshot, text: [u8], _turn: io.Lock) {
  claim never uses files except [
    files.read,
    sync_sheet,
    io.make_folders,
    io.save,
    io.remove,
    io.rename,
    Snapshot.replace_if_unchanged,
  ]

  claim before Snapshot.replace_if_unchanged(seen, path, bytes, _) {
    identical(seen, opened) and path == sheet_path(cell, owner) and bytes == text
  }

  claim if succeeds { Snapshot.replace_if_unchanged returned _ }

  // Whichever command saves it, the sheet is first found to be no other sheet's hard link.
  claim before Snapshot.replace_if_unchanged(_, _, _, _) {
    check_not_hard_linked(cell, owner) returned _
  }

  // The sheet isn't touched until its old text has been saved as the copy.
  claim before Snapshot.replace_if_unchanged(_, _, _, _) {
    last io.save(path, bytes, _) returned _
      and path == copy_path(cell, owner)
      and bytes == (opened.bytes else [])
  }

  // Apart from the sheet, only this owner's copy and spare are written.
  claim before io.save(path, _, _) { is_copy_or_spare(cell, owner, path) }
  claim before io.remove(path, _) { is_copy_or_spare(cell, owner, path) }
  claim before io.rename(from, to, _) {
    is_copy_or_spare(cell, owner, from) and is_copy_or_spare(cell, owner, to)
  }

  // Once the sheet has been replaced, the copy stays.
  claim if succeeds { put_copy_back never called }

  check_not_hard_linked(cell, owner)
  io.make_folders(sheet_folder(cell, owner.scope))
  if file_changes.snapshot(sheet_path(cell, owner)).bytes != opened.bytes {
    fail saved_by_someone_else(owner)
  }

  // The spare and the copy are about to be replaced, and may have the sheet's only synced text.
  if opened.bytes is not none { sync_sheet(cell, owner) }

  earlier = read_copy(cell, owner, opened)
  match earlier {
    some(bytes) => io.save(spare_path(cell, owner), bytes)
    none => io.remove(spare_path(cell, owner))
  }

  {
    io.save(copy_path(cell, owner), opened.bytes else [])
    opened.replace_if_unchanged(sheet_path(cell, owner), text)
  } catch failure {
    put_copy_back(cell, owner, earlier, text) catch e { warn(e.unquoted()) }
    if failure.reason is :changed { fail saved_by_someone_else(owner) }
    fail failure
  }

  // The sheet is saved, whether or not this works.
  io.remove(spare_path(cell, owner)) catch e { warn(e.unquoted()) }
}

// An earlier save may have failed after its rename, and left a sheet that a power cut would undo.
pub fn sync_sheet(cell: Path, owner: Owner) {
  claim never uses files except [io.sync, io.sync_parent]

  io.sync(sheet_path(cell, owner))
  io.sync_parent(sheet_path(cell, owner))
}

// Keeps text that couldn't be saved as a sheet, under a name that no other draft has, and returns
// that name.
pub fn save_draft(cell: Path, owner: Owner, text: Str) -> Text {
  claim never uses files except [io.make_folders, io.save_new]
  claim if succeeds {
    any io.save_new(data: bytes) returned _ { bytes == text.bytes }
  }

  io.make_folders("{cell}/rules/drafts")
  var number = 0
  loop {
    number += 1
    file = "{owner.scope.name}-{owner.name}-{number}.rules"
    io.save_new("{cell}/rules/drafts/{file}", text) catch io.Error { reason: :exists, .. } {
      continue
    }

    return "rules/drafts/{file}"
  }
}

// The names are sorted, so a report doesn't depend on the order of files on the disk.
pub fn scene_names(cell: Path) -> List<Text> {
  io.list_names("{cell}/scenes")
    .filter(file => not is_hidden(file))
    .filter_map(file => Text(try file.strip_suffix(".json")))
}

pub fn read_scene(cell: Path, name: Str, products: Catalog) -> List<Candidate> {
  claim if succeeds {
    last scenes.parse returned recorded and identical(result, recorded)
  }

  source = io.read("{cell}/scenes/{name}.json")
  scenes.parse(source, products) catch damaged {
    fail BadFile { name: "scenes/{name}.json", problem: damaged.message }
  }
}

fn is_editors_leftover(name: Str) -> Bool {
  is_hidden(name) or name.starts_with("#") or name.ends_with("~")
}

// A link may lead out of the cell, where this program can't look, so it's judged by its name.
// Pictures and point clouds have an extension.
fn is_folder(entry: io.Entry) -> Bool {
  entry.stat.kind is :folder or (entry.stat.kind is :link and not entry.name.contains("."))
}

fn is_folder_of_sheets(entry: io.Entry) -> Bool {
  is_folder(entry) and entry.name is "product" | "family" | "drafts" | "previous"
}

fn is_misnamed_sheet(entry: io.Entry) -> Bool { not entry.name.ends_with(".rules") }

fn is_misnamed_scene(entry: io.Entry) -> Bool {
  not entry.name.ends_with(".json")
    and (is_folder(entry) or entry.name.lower_ascii().contains(".json"))
}

// Returns paths within the cell, where the folder is called `name`. It never fails, since a warning
// mustn't cost the report.
fn misnamed_in(folder: Path, name: Str, is_misnamed: fn(io.Entry) -> Bool) -> List<Text> {
  entries = io.list(folder) catch e {
    if e.reason is not :missing {
      warn("{name} couldn't be checked for misnamed files: {e.reason}")
    }

    return []
  }

  entries
    .filter(entry => is_misnamed(entry) and not is_editors_leftover(entry.name))
    .map(entry => "{name}/{entry.name}")
}

// Names what may have been meant as a sheet or a scene, in order of its path.
pub fn warn_of_misnamed_files(cell: Path) {
  var paths = misnamed_in(rules_folder(cell), "rules", entry => not is_folder_of_sheets(entry))
  for scope in Scope.all {
    paths += misnamed_in(sheet_folder(cell, scope), sheet_folder_name(scope), is_misnamed_sheet)
  }

  for path in paths.sorted() {
    warn("{path} isn't read; sheets are rules/product/NAME.rules and rules/family/NAME.rules")
  }

  for path in misnamed_in("{cell}/scenes", "scenes", is_misnamed_scene) {
    warn("{path} isn't read; scenes are scenes/NAME.json")
  }
}
