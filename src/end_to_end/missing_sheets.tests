// The warnings that a cell or a family has no sheet.
import server/scenarios { CommandResult, run_command, write_file }
import ../main { in_cartons_cell, write_products }
import ./fixtures {
  cartons_copy, cartons_sheet, label_rule, labeled_bin, labeled_scene, straight_down, upright_scene,
}
import ./outputs {
  g1_to_g2, g1_unchanged, no_family_sheet, no_sheet, restored, since_planner, unread_scene,
}

// Cereal is in scene a and tea is in b, and only tea's family is spelled as its sheet is.
fn write_misspelled_cell(family: Str) {
  write_products(["\"cereal\": \"{family}\"", `"tea": "cartons"`])
  write_file("scenes/a.json", labeled_bin)
  write_file("scenes/b.json", labeled_scene("tea"))
}

// Each of these is in the order of its names' bytes.
const jar_families = ["Jars", "jam", "jars"]
const jar_products = ["Olives", "capers", "honey", "jam", "pickles"]

// An index in jar_families.
type JarFamily = Int where 0 <= it <= 2

// Where a product was recorded.
type Sighting = nowhere | without_grasps | early_scene | late_scene

data Jar { family: JarFamily?, has_sheet: Bool, sighting: Sighting }

test "a cell with no sheet gets a warning, and an empty sheet is a sheet" with scenarios {
  in_cartons_cell(() => {
    write_file("scenes/bin.json", labeled_bin)
    if each(true, false) {
      write_file("rules/drafts/family-cartons-1.rules", label_rule)
    }

    expect run_command("rank") == CommandResult { stdout: g1_unchanged, stderr: no_sheet }

    write_file(cartons_sheet, "")
    expect run_command("rank") == CommandResult { stdout: g1_unchanged }
  })
}

test "a misspelled family gets a warning, even when another product is shown" with scenarios {
  in_cartons_cell(() => {
    write_misspelled_cell("Cartons")
    write_file(cartons_sheet, "forbid x 10..70\n")
    expect run_command("rank") == CommandResult {
      stderr: no_family_sheet("Cartons", "cereal"),
      stdout: "{since_planner}\na: g1, unchanged\nb: {g1_to_g2}\n1 of 2 scenes changed.\n",
    }

    expect run_command("show tea") == CommandResult {
      stderr: no_family_sheet("Cartons", "cereal"),
      stdout: "tea: no extent; 2 grasps\nfamily cartons, line 1: forbid x 10..70; holds 1, decides 1\n",
    }
  })
}

test "an undo's report warns of a misspelled family too" with scenarios {
  in_cartons_cell(() => {
    write_misspelled_cell("carton")
    write_file(cartons_sheet, "")
    write_file(cartons_copy, "forbid x 10..70\n")
    quiet = restored(cartons_sheet, "a: g1, unchanged\nb: {g1_to_g2}\n1 of 2 scenes changed.")
    expect run_command("undo family cartons")
      == CommandResult { ..quiet, stderr: quiet.stderr + no_family_sheet("carton", "cereal") }
  })
}

test "a family's warning names its first product with a grasp, even one with its own sheet"
    with scenarios {
  in_cartons_cell(() => {
    write_file(
      "products.json",
      `{"pickles": "jars", "jam": "jars", "honey": "jars", "capers": "jars", "mug": null}`,
    )
    write_file("rules/product/jam.rules", "prefer x -30..0\n")
    write_file("scenes/a.json", labeled_scene("pickles"))
    write_file("scenes/b.json", labeled_scene("jam"))
    write_file("scenes/c.json", labeled_scene("mug"))
    write_file("scenes/d.json", upright_scene("honey", []))
    result = run_command("rank")
    expect result.exit_code == 0 and result.stderr == no_family_sheet("jars", "jam")
  })
}

test "every report warns of just the families that have a grasp and no sheet" (
  jars: [Jar; 5],
  has_sheet: [Bool; 3],
) with scenarios {
  in_cartons_cell(() => {
    var entries: List<Text> = [`"mug": null`]
    write_file("scenes/mug.json", upright_scene("mug", [("0", straight_down)]))
    for index, jar in reverse jars {
      name = jar_products[index]
      family = if jar.family is some(at) { "\"{jar_families[at]}\"" } else { "null" }
      entries.push("\"{name}\": {family}")
      if jar.has_sheet { write_file("rules/product/{name}.rules", "max-tilt 20\n") }
      match jar.sighting {
        :nowhere => {}
        :without_grasps => write_file("scenes/{name}.json", upright_scene(name, []))
        :early_scene => write_file("scenes/1{name}.json", labeled_scene(name))
        :late_scene => write_file("scenes/2{name}.json", labeled_scene(name))
      }
    }

    write_products(entries)
    write_file("scenes/notes.JSON", "")
    var warnings = "", is_any_sheet_used = jars.any(jar => jar.has_sheet)
    for index, family in jar_families {
      if has_sheet[index] and jars.any(jar => jar.family == index) {
        write_file("rules/family/{family}.rules", "")
        is_any_sheet_used = true
      } else if jars.find_where(jar => {
        jar.family == index and jar.sighting is :early_scene | :late_scene
      }) is some(first) {
        warnings += no_family_sheet(family, jar_products[first])
      }
    }

    // The first edit changes nothing, and the second gives the cell a sheet.
    write_file("typed/2", "max-tilt 5\n")
    for (command, news) in [
      ("rank", ""),
      ("show mug", ""),
      ("product mug", ""),
      ("product mug", "grasp-rules: saved rules/product/mug.rules\n"),
      ("undo product mug", "grasp-rules: restored rules/product/mug.rules\n"),
    ] {
      result = run_command(command)
      last = if is_any_sheet_used or news != "" { warnings[..] } else { no_sheet }
      expect result.exit_code == 0
      expect result.stderr == news + unread_scene("scenes/notes.JSON") + last
    }
  })
}
