// Files that aren't used: a misnamed one gets a warning, and a hidden one is passed over.
import file_details
import io
import system
import server/scenarios { CommandResult, run_command, write_file }
import ../main { in_cartons_cell, in_cell, will_type, write_products }
import ./fixtures {
  bin, cartons_sheet, cereal_sheet, clash, label_rule, labeled_bin, labeled_scene, tea_sheet,
}
import ./outputs {
  g1_to_g2, g1_unchanged, no_cartons_sheet, no_family_sheet, no_sheet, since_planner, unread_scene,
  unread_sheet,
}

// What the names of generated files are made of.
table NamePiece | text: Str {
  tea           | "tea"
  rules         | ".rules"
  json          | ".json"
  upper_rules   | ".RULES"
  mixed_json    | ".JsoN"
  family        | "family"
  drafts        | "drafts"
  png           | ".png"
  hash          | "#"
  tilde         | "~"
  space         | " "
}

type FileName = List<NamePiece> where 1 <= it.size <= 3

table Folder | path: Str {
  rules      | "rules"
  product    | "rules/product"
  family     | "rules/family"
  scenes     | "scenes"
}

// A file that the operator puts in a folder by hand, or a folder there that holds one.
data Placed { folder: Folder, pieces: FileName, is_folder: Bool }

fn Placed.name(self) -> Text { @pieces.map(piece => piece.text).join("") }

fn Placed.path(self) -> Text { "{@folder.path}/{@name()}" }

fn Placed.is_leftover(self) -> Bool {
  @name().starts_with(".") or @name().starts_with("#") or @name().ends_with("~")
}

fn Placed.write(self) {
  match (@folder is :scenes, @is_folder) {
    (true, false) => write_file(@path(), bin)
    (true, true) => write_file("{@path()}/bin.json", bin)
    (false, false) => write_file(@path(), "forbid\n")
    (false, true) => write_file("{@path()}/tea.rules", "forbid\n")
  }
}

// README.md gives a use to this name. If it's the wrong kind of thing, the report stops.
fn Placed.is_read(self) -> Bool {
  match @folder {
    :rules => @name() == "family"
    :product | :family => @pieces.last() == :rules
    :scenes => @pieces.last() == :json
  }
}

// The warning for a name that isn't read, which is empty if it gets none.
fn Placed.warning(self) -> Text {
  if @is_leftover() or (@path() == "rules/drafts" and @is_folder) { return "" }
  if @folder is not :scenes { return unread_sheet(@path()) }
  if @is_folder or @pieces.has(:json) or @pieces.has(:mixed_json) { return unread_scene(@path()) }
  ""
}

type Clutter = List<Placed> where it.size <= 12

const mac_junk = "Mac OS X\n"

// What a hidden name may stand for.
type HiddenKind = junk | valid | folder | broken_link

data Hidden { folder: Folder, pieces: FileName, kind: HiddenKind }
type HiddenFiles = List<Hidden> where it.size <= 8

test "a sheet that nothing uses gets a warning" with scenarios {
  in_cell(() => {
    write_file("rules/product/Tea.rules", "forbid\n")
    result = run_command("rank")
    expect result.exit_code == 0 and result.stdout.contains("bin: a, unchanged")
    expect result.stderr
      == "grasp-rules: warning: rules/product/Tea.rules isn't used, since products.json has no such product\n"
        + no_sheet
  })
}

test "a report that's stopped still warns of an unused sheet, but not of a misnamed one"
    with scenarios {
  in_cell(() => {
    write_file("rules/product/Tea.rules", "forbid\n")
    write_file("rules/product/tea.txt", "forbid\n")
    write_file("scenes/last.json", bin.replace("tea", "coffee"))
    expect run_command("rank").stderr
      == "grasp-rules: warning: rules/product/Tea.rules isn't used, since products.json has no such product\n"
        + "grasp-rules: scenes/last.json: product coffee isn't in products.json\n"
  })
}

test "a misnamed sheet, or folder of sheets, gets a warning" with scenarios {
  in_cartons_cell(() => {
    (file, named) = each(
      ("rules/family/cartons.rules.txt", "rules/family/cartons.rules.txt"),
      ("rules/families/cartons.rules", "rules/families"),
    )
    write_file("scenes/bin.json", labeled_bin)
    write_file(cereal_sheet, "max-tilt 20\n")
    write_file(file, label_rule)
    expect run_command("rank") == CommandResult {
      stdout: g1_unchanged,
      stderr: unread_sheet(named) + no_family_sheet("cartons", "cereal"),
    }
  })
}

test "a misnamed scene gets a warning, and a picture doesn't" with scenarios {
  in_cartons_cell(() => {
    write_file(cartons_sheet, label_rule)
    write_file("scenes/a.json", labeled_bin)
    write_file("scenes/b.JSON", labeled_bin)
    write_file("scenes/a.png", "picture")
    expect run_command("rank") == CommandResult {
      stderr: unread_scene("scenes/b.JSON"),
      stdout: """
        Top choice in each scene, compared with the planner's:
        a: g1 -> g2
          g1 was usable, and is forbidden (family cartons, line 1)
          g2 is usable
        1 of 1 scene changed.

        """,
    }
  })
}

test "whatever is put among the sheets is used or reported" (placed: Placed) with scenarios {
  is_draft = placed.path() == "rules/drafts" and placed.is_folder
  if placed.folder is :scenes or placed.is_leftover() or is_draft { return }

  in_cell(() => {
    write_file("products.json", `{"tea": "tea"}`)
    placed.write()
    result = run_command(each("rank", "product tea"))
    expect result.stdout.contains("no usable grasp") or result.stderr.contains(placed.path())
  })
}

test "files that aren't read are named once, in order, and change nothing else" (
  clutter: Clutter,
  has_sheet: Bool,
  is_edit: Bool,
) with scenarios {
  in_cell(() => {
    if has_sheet { write_file(tea_sheet, "forbid x 0..10\n") }
    command = if is_edit { "--full product tea" } else { "--full rank" }
    tidy = run_command(command)

    var unread = clutter.filter(placed => not placed.is_read()).sorted_by(placed => placed.path())
    unread.dedup_by(placed => placed.path())
    for placed in unread { placed.write() }
    warnings = unread.map(placed => placed.warning()).join("")
    expect run_command(command) == CommandResult {
      stdout: tidy.stdout,
      stderr: if has_sheet { warnings + no_cartons_sheet } else { warnings + no_sheet },
    }
  })
}

test "an edit's warnings come after it's saved, sorted by their whole paths" with scenarios {
  in_cell(() => {
    if each(true, false) { write_file(tea_sheet, clash) }
    for path in ["rules/family/b", "rules/family.old/b", "rules/family/a b", "rules/family/a"] {
      write_file(path, "")
    }

    write_file("rules/family/cans.rules", "")
    write_file("rules/drafts", "")
    will_type(["forbid\n"])
    expect run_command("product tea").stderr
      == [
        "grasp-rules: saved rules/product/tea.rules\n",
        "grasp-rules: warning: rules/family/cans.rules isn't used, since products.json has no such family\n",
        unread_sheet("rules/drafts"),
        unread_sheet("rules/family.old"),
        unread_sheet("rules/family/a"),
        unread_sheet("rules/family/a b"),
        unread_sheet("rules/family/b"),
        no_cartons_sheet,
      ].join("")
  })
}

test "a rules folder that can't be listed doesn't stop the report" with scenarios {
  in_cell(() => {
    write_file(tea_sheet, "forbid x 0..10\n")
    listed = run_command("rank")
    file_details.chmod("rules", 0o311)
    expect run_command("rank") == CommandResult {
      stdout: listed.stdout,
      stderr: "grasp-rules: warning: rules couldn't be checked for misnamed files: access is denied\n"
        + no_cartons_sheet,
    }
  })
}

test "hidden files among the scenes are passed over, and #12.json is a scene" with scenarios {
  in_cartons_cell(() => {
    write_file(cartons_sheet, "forbid x 10..70\n")
    write_file("scenes/bin.json", labeled_bin)
    write_file("scenes/#12.json", labeled_scene("tea"))
    write_file("scenes/._bin.json", mac_junk)
    write_file("scenes/.old.json", labeled_bin)
    file_details.make_symlink("ann@cell.4242", "scenes/.#bin.json")
    expect run_command("rank") == CommandResult {
      stdout: "{since_planner}\n#12: {g1_to_g2}\nbin: {g1_to_g2}\n2 of 2 scenes changed.\n",
    }

    expect run_command("show cereal --full") == CommandResult {
      stdout: """
        cereal: no extent; 2 grasps
        family cartons, line 1: forbid x 10..70; holds 1, decides 1
          bin g1 at x 40 y 0 z 0: forbidden (family cartons, line 1)
          bin g2 at x -20 y 0 z 0: usable

        """,
    }

    write_file("scenes/_bin.json", mac_junk)
    result = run_command("rank")
    expect result.exit_code == 2 and result.stdout == ""
    expect result.stderr.contains("scenes/_bin.json")
  })
}

test "hidden files among the sheets get no warning, and a name with a dot keeps its sheet"
    with scenarios {
  in_cartons_cell(() => {
    write_products([`"tea": ".5l"`])
    write_file("scenes/bin.json", labeled_scene("tea"))
    write_file("rules/family/.5l.rules", "forbid x 10..70\n")
    write_file("rules/family/._.5l.rules", mac_junk)
    write_file("rules/product/._tea.rules", mac_junk)
    file_details.make_symlink("ann@cell.4242", "rules/family/.#cartons.rules")
    change = g1_to_g2.replace("cartons", ".5l")
    expect run_command("rank")
      == CommandResult { stdout: "{since_planner}\nbin: {change}\n1 of 1 scene changed.\n" }
  })
}

test "no hidden name in any folder changes what a command prints" (files: HiddenFiles)
    with scenarios {
  in_cell(() => {
    write_file(tea_sheet, "forbid x 0..10\n")
    write_file(cartons_sheet, "")
    commands = ["rank --full", "show tea --full", "product tea"]
    tidy = commands.map(command => run_command(command))
    for Hidden { folder, pieces, kind } in files {
      path = "{folder.path}/.{pieces.map(piece => piece.text).join("")}"
      if io.exists(system.any_path(path)) { continue }
      match kind {
        :junk => write_file(path, mac_junk)
        :valid => write_file(path, if folder is :scenes { bin } else { "forbid\n" })
        :folder => write_file("{path}/notes", "")
        :broken_link => file_details.make_symlink("gone", system.any_path(path))
      }
    }

    expect commands.map(command => run_command(command)) == tidy
  })
}
