// What the end-to-end tests expect a command to print.
import server/scenarios { CommandResult }
import ./fixtures { cartons_sheet, measured_label }

pub fn failure(message: Str) -> CommandResult {
  CommandResult { exit_code: 2, stderr: "grasp-rules: {message}\n" }
}

// What's printed if the family's sheet is refused. Each complaint starts with its line.
pub fn cartons_refused(complaints: [Str]) -> CommandResult {
  lines = complaints.map(complaint => "grasp-rules: {cartons_sheet}:{complaint}\n").join("")
  CommandResult {
    exit_code: 1,
    stderr: "{lines}grasp-rules: the sheet is refused, so no scene was re-ranked\n",
  }
}

pub fn restored(sheet: Str, changes: Str) -> CommandResult {
  CommandResult {
    stderr: "grasp-rules: restored {sheet}\n",
    stdout: "Top choice in each scene, compared with the one before this edit:\n{changes}\n",
  }
}

pub const unplaced_label =
  "{measured_label.trim_end()}  #! REFUSED: product tea has no extent in products.json !#\n"

pub fn unread_sheet(path: Str) -> Text {
  "grasp-rules: warning: {path} isn't read; sheets are rules/product/NAME.rules and rules/family/NAME.rules\n"
}

pub fn unread_scene(path: Str) -> Text {
  "grasp-rules: warning: {path} isn't read; scenes are scenes/NAME.json\n"
}

pub const no_sheet = "grasp-rules: warning: no rule sheet was found, so every grasp is usable\n"

pub fn no_family_sheet(family: Str, product: Str) -> Text {
  "grasp-rules: warning: family {family} has no sheet, so no family rule applies to product {product}\n"
}

pub const no_cartons_sheet = no_family_sheet("cartons", "tea")
pub const since_planner = "Top choice in each scene, compared with the planner's:"

pub const g1_unchanged = """
  Top choice in each scene, compared with the planner's:
  bin: g1, unchanged
  0 of 1 scene changed.

  """

pub const g1_to_g2 = """
  g1 -> g2
    g1 was usable, and is forbidden (family cartons, line 1)
    g2 is usable
  """

pub fn ranked_rows(result: CommandResult) -> List<Text> {
  result.stdout.lines().filter_map(line => Text(try line.strip_prefix("    ")))
}
