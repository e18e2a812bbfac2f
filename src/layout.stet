// Where a cell keeps its sheets and their copies.
//
// Some have both a path and a name. The path is for opening the file, and starts with the cell's
// folder. The name is for messages, and starts inside the cell. A path can't be built from a name,
// since text only ever fills one part of a Path. That's what keeps a product's name, or a link,
// from leading out of its folder.
import io
import ./catalog { Owner }
import ./verdicts { Scope }

// A file that can't be used as it is.
pub data BadFile { name: Text, problem: Text }

pub fn rules_folder(cell: Path) -> Path { "{cell}/rules" }

pub fn sheet_folder(cell: Path, scope: Scope) -> Path { "{cell}/rules/{scope.name}" }

pub fn sheet_folder_name(scope: Scope) -> Text { "rules/{scope.name}" }

pub fn sheet_path(cell: Path, owner: Owner) -> Path {
  "{sheet_folder(cell, owner.scope)}/{owner.name}.rules"
}

pub fn sheet_name(owner: Owner) -> Text { "{sheet_folder_name(owner.scope)}/{owner.name}.rules" }

pub fn copies_folder(cell: Path) -> Path { "{cell}/rules/previous" }

// Holds the text that the sheet's last save replaced.
pub fn copy_path(cell: Path, owner: Owner) -> Path {
  "{copies_folder(cell)}/{owner.scope.name}-{owner.name}.rules"
}

pub fn copy_name(owner: Owner) -> Text { "rules/previous/{owner.scope.name}-{owner.name}.rules" }

// Holds the earlier copy while a save is under way.
pub fn spare_path(cell: Path, owner: Owner) -> Path {
  "{copies_folder(cell)}/{owner.scope.name}-{owner.name}.spare"
}

// Macs and editors leave such files beside the real ones.
pub fn is_hidden(file: Str) -> Bool { file.starts_with(".") }

// Fails if any of the paths on the way to the named file is a broken link. A file on a disk that
// isn't mounted mustn't pass for one that was never written.
pub fn check_reachable(name: Str, way: [Path]) {
  for path in way {
    if io.exists(path) and io.stat(path) is none {
      fail BadFile { name, problem: "it's behind a broken link" }
    }
  }
}
