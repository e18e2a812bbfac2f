// The warnings that come with a report. They're printed in this order:
//
// 1. Sheets whose product or family isn't in products.json.
// 2. Misnamed files in rules/, and then in scenes/.
// 3. That no sheet is used, or else the families that have none.
//
// The first kind is printed as the sheets are read, so it can come even if the report is then
// stopped. The rest wait until the report is ready.
import io
import ./catalog { Owner }
import ./layout { is_hidden, rules_folder, sheet_folder, sheet_folder_name, sheet_name }
import ./messages { warn }
import ./ranking { Policy }
import ./verdicts { Scope }

// A product that was renamed would otherwise lose its rules without a word.
pub fn warn_of_unused_sheet(owner: Owner) {
  if is_hidden("{owner.name}.rules") { return }
  warn("{sheet_name(owner)} isn't used, since products.json has no such {owner.scope.name}")
}

// `grasped` has the products that have a grasp in some scene.
pub fn warn_before_report(cell: Path, policy: Policy, grasped: Set<Text>) {
  warn_of_misnamed_files(cell)
  warn_of_missing_sheets(policy, grasped)
}

fn is_editors_leftover(name: Str) -> Bool {
  is_hidden(name) or name.starts_with("#") or name.ends_with("~")
}

// A link may lead out of the cell, where this program can't look, so it's judged by its name.
// Pictures and point clouds have an extension.
fn is_folder(entry: io.Entry) -> Bool {
  entry.stat.kind is :folder or (entry.stat.kind is :link and not entry.name.contains("."))
}

fn is_folder_of_sheets(entry: io.Entry) -> Bool {
  is_folder(entry) and entry.name is "product" | "family" | "drafts" | "previous"
}

fn is_misnamed_sheet(entry: io.Entry) -> Bool { not entry.name.ends_with(".rules") }

fn is_misnamed_scene(entry: io.Entry) -> Bool {
  not entry.name.ends_with(".json")
    and (is_folder(entry) or entry.name.lower_ascii().contains(".json"))
}

// Returns paths within the cell, where the folder is called `name`. It never fails, since a warning
// mustn't cost the report.
fn misnamed_in(folder: Path, name: Str, is_misnamed: fn(io.Entry) -> Bool) -> List<Text> {
  entries = io.list(folder) catch e {
    if e.reason is not :missing {
      warn("{name} couldn't be checked for misnamed files: {e.reason}")
    }

    return []
  }

  entries
    .filter(entry => is_misnamed(entry) and not is_editors_leftover(entry.name))
    .map(entry => "{name}/{entry.name}")
}

// Names what may have been meant as a sheet or a scene, in order of its path.
fn warn_of_misnamed_files(cell: Path) {
  var paths = misnamed_in(rules_folder(cell), "rules", entry => not is_folder_of_sheets(entry))
  for scope in Scope.all {
    paths += misnamed_in(sheet_folder(cell, scope), sheet_folder_name(scope), is_misnamed_sheet)
  }

  for path in paths.sorted() {
    warn("{path} isn't read; sheets are rules/product/NAME.rules and rules/family/NAME.rules")
  }

  for path in misnamed_in("{cell}/scenes", "scenes", is_misnamed_scene) {
    warn("{path} isn't read; scenes are scenes/NAME.json")
  }
}

fn warn_of_missing_sheets(policy: Policy, grasped: Set<Text>) {
  if policy.sheets.is_empty() {
    warn("no rule sheet was found, so every grasp is usable")
    return
  }

  missing = policy.families_without_sheets(grasped)
  for family in missing.keys().sorted() {
    warn("family {family} has no sheet, so no family rule applies to product {missing[family]}")
  }
}
