// Sheets that are symbolic or hard links to each other.
import file_details
import io
import system
import server/scenarios { CommandResult, read_file, remove_file, run_command, wait, write_file }
import ../main { edit_during, in_cell, in_linkable_cell, rules_files, will_type, write_products }
import ./fixtures { cereal_sheet, measured_label, sized_tea, tea_copy, tea_draft, tea_sheet }
import ./outputs { failure }

// Ways to spell the folder rules/product in a link that's in it. `same` is a link to that folder.
table Spelling | text: Str {
  plain        | ""
  dot          | "./"
  doubled      | ".//./"
  by_subfolder | "old/../"
  by_link      | "same/"
  by_parent    | "../product/"
  full         | "/here/rules/product/"
}

// Each link on the way from one name to another.
type Route = List<Spelling> where 1 <= it.size <= 3

fn link_by(route: Route, from: Str, to: Str) {
  for index, spelling in route {
    name = if index == 0 { Text(from) } else { "{from}.{index}" }
    next = if index == route.size - 1 { Text(to) } else { "{from}.{index + 1}" }
    file_details.make_symlink(system.any_path(spelling.text + next), "rules/product/{name}")
  }
}

type Stage = before_command | in_editor | waiting_to_save

// Runs a command while a colleague's save is stalled, and makes a change at one of its stages.
fn change_at(stage: Stage, command: Str, change: fn()) -> CommandResult {
  var colleagues_turn: io.Lock? = io.lock("rules/previous/")
  if stage is :before_command { change() }
  edit_during(command, () => {
    if stage is :in_editor { change() }
    wait(1s)
    if stage is :waiting_to_save { change() }
    colleagues_turn = none
  })
}

// Another name for the tea's sheet, and the other owner's sheet that a save would part from it.
table Twin         | parted: Str? {
  product          | "rules/product/cereal.rules"
  family           | "rules/family/cartons.rules"
  behind_symbolic  | "rules/product/cereal.rules"
  symbolic         | none
  symbolic_to_both | none
  backup           | none
  unknown_product  | none
  own_copy         | none
}

fn Twin.make(self) {
  match self {
    :product => file_details.make_hard_link("rules/product/tea.rules", "rules/product/cereal.rules")
    :family => {
      io.remove("rules/family/cartons.rules")
      file_details.make_hard_link("rules/product/tea.rules", "rules/family/cartons.rules")
    }
    :behind_symbolic => {
      file_details.make_hard_link("rules/product/tea.rules", "rules/product/old/tea.rules")
      link_by([:plain], "cereal.rules", "old/tea.rules")
    }
    :symbolic => link_by([:dot, :full], "cereal.rules", "tea.rules")
    :symbolic_to_both => {
      Twin.symbolic.make()
      Twin.backup.make()
    }
    :backup => file_details.make_hard_link("rules/product/tea.rules", "backup.rules")
    :unknown_product =>
      file_details.make_hard_link("rules/product/tea.rules", "rules/product/tea-old.rules")
    :own_copy => {
      io.remove("rules/previous/product-tea.rules")
      file_details.make_hard_link("rules/product/tea.rules", "rules/previous/product-tea.rules")
    }
  }
}

test "an edit has to suit a linked product just if its link leads to that sheet" (
  route: Route,
  leads_to_tea: Bool,
  is_first_save: Bool,
  stage: Stage,
) with scenarios {
  in_linkable_cell(() => {
    if not is_first_save { write_file(tea_sheet, "") }
    before = read_file(tea_sheet)
    will_type([measured_label])
    result = change_at(stage, "product tea", () => {
      link_by(route, "cereal.rules", if leads_to_tea { "tea.rules" } else { "old/tea.rules" })
    })

    if leads_to_tea {
      expect read_file(tea_sheet) == before and read_file(tea_draft) == measured_label
      expect result.exit_code == 1 and result.stderr.contains("product cereal has no extent")
      expect (read_file("shown/2") is none) == (stage is :waiting_to_save)
    } else {
      expect read_file(tea_sheet) == measured_label
    }
  })
}

test "if the two folders of sheets are one, a first save has to suit both owners of its name"
    with scenarios {
  in_cell(() => {
    write_products([sized_tea, `"mug": "tea"`])
    io.make_folders("rules/product")
    file_details.make_symlink("product", "rules/family")
    will_type([measured_label])
    expect run_command("product tea").stderr.contains("product mug has no extent")
    expect read_file(tea_sheet) is none
  })
}

test "sheets that were one file are still one after a save, or else it's refused" with scenarios {
  run_as_written()  // Shorter tests try both commands on damaged input.
  in_linkable_cell(() => {
    twin = each(Twin.all)
    (command, stage) = each(
      ("product tea", Stage.before_command),
      ("product tea", Stage.in_editor),
      ("product tea", Stage.waiting_to_save),
      ("undo product tea", Stage.before_command),
      ("undo product tea", Stage.waiting_to_save),
    )
    is_edit = command == "product tea"
    write_file(tea_sheet, "max-tilt 20\n")
    write_file(tea_copy, "forbid\n")
    will_type(["forbid\n"])
    var before = rules_files()
    result = change_at(stage, command, () => {
      twin.make()
      before = rules_files()
    })

    if twin.parted is some(other) {
      expect result.exit_code == 2 and result.stdout == "" and result.stderr.contains(other)
      was_typed = is_edit and stage is not :before_command
      expect (read_file("shown/1") is not none) == was_typed
      expect read_file(tea_draft) == if was_typed { "forbid\n" } else { none }
      remove_file(tea_draft)
      expect rules_files() == before
      expect io.is_same_file("rules/product/tea.rules", system.any_path(other))
    } else {
      expect result.exit_code == 0 and read_file(tea_draft) is none
      if is_edit { expect io.read_text("rules/product/tea.rules") == "forbid\n" }
      expect result.stdout.contains("no usable grasp") == (twin is :symbolic | :symbolic_to_both)
    }
  })
}

test "a sheet that's hard-linked while it's open isn't reopened for the other's product"
    with scenarios {
  in_linkable_cell(() => {
    write_file(tea_sheet, "")
    will_type([measured_label])
    result = change_at(:in_editor, "product tea", () => Twin.product.make())
    expect result.exit_code == 2 and result.stderr.contains(cereal_sheet)
    expect read_file("shown/2") is none and read_file(tea_draft) == measured_label
  })
}

test "an undo names a hard link even if there's no copy" with scenarios {
  in_linkable_cell(() => {
    write_file(tea_sheet, "")
    Twin.product.make()
    expect run_command("undo product tea")
      == failure("{tea_sheet}: it's hard-linked to {cereal_sheet}, which a save would leave behind")
  })
}
