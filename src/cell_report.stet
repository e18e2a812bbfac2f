// Prints the reports on all of a cell's scenes. Nothing is printed unless every scene can be read,
// so a partial report can't pass for a whole one.
import io
import ./catalog { Catalog, Owner }
import ./cell
import ./links
import ./ranking { Policy }
import ./report
import ./scenes { Candidate }
import ./sheet_text
import ./survey { Survey }
import ./warnings

// Gives `visit` each scene's name and candidates, and returns the products that have a grasp.
fn visit_scenes(folder: Path, products: Catalog, visit: fn(Str, [Candidate])) -> Set<Text> {
  var grasped = Set<Text>()
  for name in cell.scene_names(folder) {
    candidates = cell.read_scene(folder, name, products)
    for candidate in candidates { grasped.add(candidate.product) }
    visit(name, candidates)
  }

  grasped
}

fn print_with_warnings(folder: Path, policy: Policy, grasped: Set<Text>, text: Str) {
  warnings.warn_before_report(folder, policy, grasped)
  io.with_stdout(add => add(text))
}

fn print_changes(folder: Path, baseline: Str, before: Policy, after: Policy, is_full: Bool) {
  var text = "Top choice in each scene, compared with {baseline}:\n", total = 0, changed = 0
  grasped = visit_scenes(folder, after.products, (name, candidates) => {
    comparison = report.compare(name, candidates, before, after, is_full)
    text += comparison.text
    total += 1
    if comparison.has_changed { changed += 1 }
  })

  text += "{changed.with_commas()} of {total.with_noun("scene", "scenes")} changed.\n"
  print_with_warnings(folder, after, grasped, text)
}

fn compare_with_planner(folder: Path, policy: Policy, is_full: Bool) {
  print_changes(folder, "the planner's", Policy { products: policy.products }, policy, is_full)
}

pub fn rank(folder: Path, is_full: Bool) {
  compare_with_planner(folder, cell.read_policy(folder), is_full)
}

// Puts the old text back in place of the edited sheet, under each name that leads to it.
fn policy_before(folder: Path, edited: Owner, old_text: Str, after: Policy) -> Policy {
  linked = links.linked_among(folder, edited, after.sheets.keys(), links.Link.all)
  var before = copy after
  for owner in [edited] + linked {
    before.sheets[owner] = sheet_text.parse(old_text, after.products.products_of(owner))
  }

  before
}

// The report after an edit or an undo. `old_text` is what the owner's sheet held before it.
pub fn compare_with_old_text(folder: Path, owner: Owner, old_text: Str, is_full: Bool) {
  after = cell.read_policy(folder)

  // A sheet that was refused never had a ranking to compare with.
  before = policy_before(folder, owner, old_text, after) catch sheet_text.Refused(_) {
    return compare_with_planner(folder, after, is_full)
  }

  print_changes(folder, "the one before this edit", before, after, is_full)
}

pub fn show(folder: Path, product: Str, is_full: Bool) {
  claim never uses files except [files.read]

  cell.check_known(folder, Owner { scope: :product, name: product })
  policy = cell.read_policy(folder)
  var survey = Survey.new(product, policy)
  grasped = visit_scenes(folder, policy.products, (name, candidates) => {
    survey.add_scene(name, candidates, policy, is_full)
  })

  print_with_warnings(folder, policy, grasped, survey.text(policy))
}
