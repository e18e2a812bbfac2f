// Saving a sheet, and keeping the text that it replaces as its copy.
import file_details
import server/scenarios { check_all_or_nothing, read_file, remove_file, run_command, write_file }
import ../main {
  Obstacle, block_tea_copy, edit_during, in_cell, rules_files, widening_editor, will_type,
}
import ./fixtures {
  cartons_copy, cartons_sheet, clash, tea_copy, tea_draft, tea_sheet, untidy_sheet,
}
import ./outputs { no_cartons_sheet }

type Unsaved = unchanged | given_up | editor_fails | sheet_is_read_only

test "whatever fails, a sheet is the old one or the new one" with scenarios {
  in_cell(files: [(tea_sheet, "forbid x 0..10\n")], editor: widening_editor, () => {
    check_all_or_nothing("product tea", reads: ["--full rank"])
  })
}

test "an edit keeps the bytes that it replaces, in place of any earlier copy" with scenarios {
  in_cell(() => {
    (command, sheet, kept) =
      each(("product tea", tea_sheet, tea_copy), ("family cartons", cartons_sheet, cartons_copy))
    will_type(["forbid\n", "prefer\n"])
    saved =
      "grasp-rules: saved {sheet}\n{if sheet == tea_sheet { no_cartons_sheet[..] } else { "" }}"
    expect run_command(command).stderr == saved
    expect read_file(kept) == ""

    write_file(sheet, untidy_sheet)
    expect run_command(command).stderr == saved
    expect read_file(kept) == untidy_sheet and read_file(sheet) == "prefer\n"
    expect rules_files().size == 2
  })
}

test "an edit that saves nothing leaves the copy as it was" with scenarios {
  in_cell(() => {
    earlier: Str? = each("max-tilt 5\n", none)
    if earlier is some(text) { write_file(tea_copy, text) }
    write_file(tea_sheet, untidy_sheet)
    before = rules_files()
    how = each(Unsaved.all)
    match how {
      :unchanged => {}
      :given_up => will_type([clash])
      :editor_fails => write_file("fail/1", "")
      :sheet_is_read_only => {
        will_type(["forbid\n"])
        file_details.chmod(tea_sheet, 0o444)
      }
    }

    expect (run_command("product tea").exit_code == 0) == (how is :unchanged)
    remove_file(tea_draft)
    expect rules_files() == before
  })
}

test "if the copy can't be written, the sheet stays as it was and the edit is kept as a draft"
    with scenarios {
  in_cell(() => {
    if each(true, false) { write_file(tea_sheet, untidy_sheet) }
    block_tea_copy(each(Obstacle.all))
    before = rules_files()
    will_type(["forbid\n"])
    result = run_command("product tea")
    expect result.exit_code == 2 and result.stdout == ""
    expect result.stderr.contains("rules/previous")
    expect read_file(tea_draft) == "forbid\n"
    remove_file(tea_draft)
    expect rules_files() == before
  })
}

test "an edit that a colleague got ahead of leaves the colleague's copy" with scenarios {
  in_cell(() => {
    write_file(tea_sheet, untidy_sheet)
    will_type(["forbid\n"])
    result = edit_during("product tea", () => {
      write_file(tea_sheet, "prefer\n")
      write_file(tea_copy, "max-tilt 5\n")
    })

    expect result.exit_code == 2
    expect read_file(tea_sheet) == "prefer\n" and read_file(tea_copy) == "max-tilt 5\n"
  })
}

test "copies play no part in rank or show, and get no warning" with scenarios {
  in_cell(() => {
    command = each("rank --full", "show tea --full")
    if each(true, false) { write_file(cartons_sheet, "forbid x 0..10\n") }
    without = run_command(command)
    write_file(tea_copy, clash)
    write_file(cartons_copy, "forbid\n")
    write_file("rules/previous/notes.txt", "")
    expect run_command(command) == without
  })
}
