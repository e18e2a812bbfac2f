// The `undo` command.
import file_details
import io
import sim
import server/scenarios {
  CommandResult, check_all_or_nothing, check_concurrent, read_file, read_file_bytes, remove_file,
  run_command, write_file,
}
import ../main { Obstacle, block_tea_copy, in_cell, rules_files, widening_editor, write_products }
import ./fixtures {
  carton, cartons_copy, cartons_sheet, clash, french_sheet, latin1, sized_tea, straight_down,
  tea_copy, tea_draft, tea_sheet, untidy_sheet, upright_scene,
}
import ./outputs { failure, g1_to_g2, no_family_sheet, restored, since_planner }

const label_sheet = "# The shipping label\nforbid x max-70..max-10\n"
const too_wide_sheet = "forbid x min..max-10\n"

// Two sizes of carton in a scene each, and a product that has their family's name. No editor is
// set.
fn in_undo_cell(steps: fn()) {
  in_cell(settings: [], () => {
    remove_file("scenes/bin.json")
    write_products([sized_tea, carton("rice", "0, 200"), `"cartons": null`])
    on_tea = ["40", "10", "95"].map(x => (x, straight_down))
    on_rice = ["150", "100"].map(x => (x, straight_down))
    write_file("scenes/bin-1.json", upright_scene("tea", on_tea))
    write_file("scenes/bin-2.json", upright_scene("rice", on_rice))
    steps()
  })
}

const tea_spare = "rules/previous/product-tea.spare"

// The tea has a sheet and a copy, and an edit saves a third text. Each has its own top choice.
fn in_edited_cell(steps: fn()) {
  files: List<(Str, [u8])> = [(tea_sheet, "forbid x 0..10\n"), (tea_copy, "max-tilt 5\n")]
  in_cell(files, widening_editor, steps)
}

// A zone from 10 to 70 holds g1, and one from -30 to 70 holds g2 as well.
const three_on_tea = upright_scene("tea", ["40", "-20", "-60"].map(x => (x, straight_down)))

test "an undo swaps a family's sheet with its copy, and a second brings the edit back"
    with scenarios {
  in_undo_cell(() => {
    write_file(cartons_sheet, too_wide_sheet)
    write_file(cartons_copy, label_sheet)
    edited = rules_files()
    expect run_command("undo family cartons") == restored(cartons_sheet, """
      bin-1: g3 -> g2
        g3 is usable
        g2 was forbidden, and is usable
      bin-2: no usable grasp -> g2
        g2 was forbidden, and is usable
      2 of 2 scenes changed.
      """)
    expect read_file(cartons_sheet) == label_sheet and read_file(cartons_copy) == too_wide_sheet
    expect run_command("show tea").stdout == """
      tea: x 0..100 y -30..30 z -40..0; 3 grasps
      family cartons, line 2: forbid x 30..90; holds 1, decides 1

      """

    expect run_command("undo family cartons") == restored(cartons_sheet, """
      bin-1: g2 -> g3
        g2 was usable, and is forbidden (family cartons, line 1)
        g3 is usable
      bin-2: g2 -> no usable grasp
        g2 was usable, and is forbidden (family cartons, line 1)
      2 of 2 scenes changed.
      """)
    expect rules_files() == edited
  })
}

test "an undo brings back a product's empty sheet, and leaves its family's alone" with scenarios {
  in_undo_cell(() => {
    write_file(cartons_sheet, label_sheet)
    write_file(cartons_copy, too_wide_sheet)
    write_file(tea_sheet, "prefer x 35..45\n")
    write_file(tea_copy, "")
    edited = rules_files()
    expect run_command("--full undo product tea") == restored(tea_sheet, """
      bin-1: g1 -> g2
        g1 was preferred, and is forbidden (family cartons, line 2)
        g2 is usable
          1.  g2  tea  0.8  usable
          2.  g3  tea  0.7  usable
          -   g1  tea  0.9  forbidden (family cartons, line 2)
      bin-2: g2, unchanged
          1.  g2  rice  0.8  usable
          -   g1  rice  0.9  forbidden (family cartons, line 2)
      1 of 2 scenes changed.
      """)
    expect read_file(tea_sheet) == ""
    expect read_file(cartons_sheet) == label_sheet and read_file(cartons_copy) == too_wide_sheet

    expect run_command("undo product tea") == restored(tea_sheet, """
      bin-1: g2 -> g1
        g2 is usable
        g1 was forbidden, and is preferred (product tea, line 1)
        note: g1 is in a forbidden zone (family cartons, line 2) that product tea overrides
      bin-2: g2, unchanged
      1 of 2 scenes changed.
      """)
    expect rules_files() == edited
  })
}

test "with no copy, or for an unknown name, an undo changes nothing" with scenarios {
  in_undo_cell(() => {
    expect run_command("undo family cartons") == failure("nothing to undo for family cartons")
    expect not io.exists("rules")

    write_file(cartons_sheet, label_sheet)
    write_file(cartons_copy, too_wide_sheet)
    write_file("rules/previous/family-jars.rules", "max-tilt 20\n")
    before = rules_files()
    expect run_command("undo product cartons") == failure("nothing to undo for product cartons")
    expect run_command("undo family jars") == failure("products.json: there's no family jars")
    expect rules_files() == before
    expect run_command("rank") == CommandResult {
      stdout: """
        Top choice in each scene, compared with the planner's:
        bin-1: g1 -> g2
          g1 was usable, and is forbidden (family cartons, line 2)
          g2 is usable
        bin-2: g1 -> g2
          g1 was usable, and is forbidden (family cartons, line 2)
          g2 is usable
        2 of 2 scenes changed.

        """,
    }
  })
}

test "an undo keeps every byte of both texts, and a missing sheet counts as empty" with scenarios {
  in_undo_cell(() => {
    sheet: List<u8>? = each(none, latin1(french_sheet), copy untidy_sheet.bytes)
    kept = each(latin1("# 20°\r\nmax-tilt 20 "), concat(["#! REFUSED: old !#\n# \u{fffd}"]))
    if sheet is some(bytes) { write_file(tea_sheet, bytes) }
    write_file(tea_copy, kept)
    result = run_command("undo product tea")
    expect result.exit_code == 0
    expect result.stderr
      == "grasp-rules: restored {tea_sheet}\n" + no_family_sheet("cartons", "rice")
    expect result.stdout.contains("before this edit")
    expect read_file_bytes(tea_sheet) == kept and read_file_bytes(tea_copy) == (sheet else [])
  })
}

test "an undo mends a broken sheet, but won't bring one back" with scenarios {
  in_undo_cell(() => {
    (broken, complaint) = each(
      ("forbit\n", "expected forbid, prefer or max-tilt, but found forbit"),
      ("forbid x min+60..max-60\n", "the range min+60..max-60 comes to 60..40 for product tea"),
      (clash, "disagrees with line 2, which prefers some of the same region"),
    )
    write_file(cartons_sheet, broken)
    write_file(cartons_copy, label_sheet)
    expect run_command("undo family cartons").stdout.contains("the planner's:\nbin-1: g1 -> g2")
    expect read_file(cartons_sheet) == label_sheet and read_file(cartons_copy) == broken

    mended = rules_files()
    result = run_command("undo family cartons")
    expect result.exit_code == 1 and result.stdout == ""
    expect result.stderr.starts_with("grasp-rules: {cartons_copy}:1: {complaint}\n")
    expect rules_files() == mended
  })
}

test "a misspelled sheet that an undo has mended stays mended" with scenarios {
  in_cell(() => {
    write_file("scenes/bin.json", three_on_tea)
    write_file(cartons_sheet, "forbit x -30..70\n")
    write_file(cartons_copy, "forbid x 10..70\n")
    expect run_command("undo family cartons") == CommandResult {
      stderr: "grasp-rules: restored {cartons_sheet}\n",
      stdout: "{since_planner}\nbin: {g1_to_g2}\n1 of 1 scene changed.\n",
    }

    again = run_command("undo family cartons")
    expect again.exit_code == 1 and again.stdout == ""
    expect again.stderr.contains(
      "{cartons_copy}:1: expected forbid, prefer or max-tilt, but found forbit"
    )
    expect run_command("show tea") == CommandResult {
      stdout: "tea: no extent; 3 grasps\nfamily cartons, line 1: forbid x 10..70; holds 1, decides 1\n",
    }
  })
}

test "an undo that can't write one of the two files changes neither" with scenarios {
  in_undo_cell(() => {
    write_file(tea_sheet, untidy_sheet)
    if each(true, false) {
      block_tea_copy(each(Obstacle.all))
    } else {
      write_file(tea_copy, "forbid\n")
      file_details.chmod(tea_sheet, 0o444)
    }

    before = rules_files()
    result = run_command("undo product tea")
    expect result.exit_code == 2 and result.stdout == "" and rules_files() == before
  })
}

test "an undo stays done if a damaged scene stops its report" with scenarios {
  in_edited_cell(() => {
    write_file("scenes/bin.json", "damaged")
    result = run_command("undo product tea")
    expect result.exit_code == 2 and result.stdout == ""
    expect result.stderr.starts_with("grasp-rules: restored {tea_sheet}\n")
    expect read_file(tea_sheet) == "max-tilt 5\n" and read_file(tea_copy) == "forbid x 0..10\n"
  })
}

test "whatever fails, an undo happens or doesn't, and neither text is lost" with scenarios {
  in_edited_cell(() => {
    check_all_or_nothing("undo product tea", reads: ["--full rank"], ignored_files: [tea_spare])
  })
}

test "however an edit is cut off, an undo takes back the last edit that was saved" with scenarios {
  in_edited_cell(() => {
    simulate(() => { _ = run_command("product tea") })
    sheet = read_file(tea_sheet)
    expect sheet is "forbid x 0..10\n" | "forbid x 0..20\n"
    expect run_command("undo product tea").exit_code == 0
    expect read_file(tea_copy) == sheet and read_file(tea_spare) is none
    expect read_file(tea_sheet)
      == if sheet == "forbid x 0..10\n" { "max-tilt 5\n" } else { "forbid x 0..10\n" }
  })
}

test "if the copy has the sheet's own text, an undo takes the spare" with scenarios {
  in_cell(() => {
    write_file("scenes/bin.json", three_on_tea)
    write_file(cartons_sheet, "forbid x -30..70\n")
    write_file(cartons_copy, "forbid x -30..70\n")
    write_file("rules/previous/family-cartons.spare", "forbid x 10..70\n")
    expect run_command("undo family cartons") == restored(cartons_sheet, """
      bin: g3 -> g2
        g3 is usable
        g2 was forbidden, and is usable
      1 of 1 scene changed.
      """)
  })
}

test "two undos at once take turns" with scenarios {
  in_edited_cell(() => check_concurrent("undo product tea", "undo product tea"))
}

test "an undo and an edit at once take turns, or the edit is kept as a draft" with scenarios {
  run_as_written()  // Shorter tests try both commands on damaged input.
  in_edited_cell(() => {
    (first, second) = each(("product tea", "undo product tea"), ("undo product tea", "product tea"))
    operation = each(1..=150)

    // A longer pause could outlast the time limit on a read.
    (one, other) =
      sim.pause_at_file_operation(operation, 5s, () => run_command(first), _ => run_command(second))

    if operation == 150 { expect other is none }  // So no operation was left out.
    some(two) = other else return
    (edited, undone) = if first == "product tea" { (one, two) } else { (two, one) }
    expect undone.exit_code == 0
    texts = (read_file(tea_sheet) else "", read_file(tea_copy) else "")
    if edited.exit_code == 0 {
      expect texts is ("forbid x 0..20\n", "max-tilt 5\n")
        | ("forbid x 0..10\n", "forbid x 0..20\n")
    } else {
      expect texts == ("max-tilt 5\n", "forbid x 0..10\n")
      expect read_file(tea_draft) == "forbid x 0..20\n"
    }
  })
}
