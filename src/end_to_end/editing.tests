// Editing a sheet, and reopening one that's refused.
import server/scenarios { CommandResult, read_file, run_command, wait, write_file }
import ../catalog { Owner }
import ../editing
import ../main { edit_during, in_cell, will_type }
import ../samples { Piece, text_of }
import ./fixtures { cartons_sheet, clash, tea_sheet }
import ./outputs { failure, no_cartons_sheet, ranked_rows }

const clash_with_comments = """
  forbid x 0..10  #! REFUSED: disagrees with line 2, which prefers some of the same region !#
  prefer x 5..30  #! REFUSED: disagrees with line 1, which forbids some of the same region !#

  """

// Once the sheet has reopened, the operator types this at the very end of its second line.
fn type_after_complaint(typed: Str, mended: Str) -> Int {
  will_type([clash])
  result = edit_during("product tea", () => {
    wait(1s)
    shown = read_file("shown/2") else panic("the sheet has reopened")
    write_file("typed/2", "{shown.trim_end().replace("5..30", mended)}{typed}\n")
  })

  result.exit_code
}

type Few = Int where 0 <= it <= 3

test "an edit is saved, and compared with the sheet as it was" with scenarios {
  in_cell(() => {
    will_type(["forbid x 0..10\n", "forbid x 0..20\n"])
    expect run_command("family cartons").stdout.contains("bin: a -> b")
    expect read_file("shown/1") == editing.template(Owner { scope: :family, name: "cartons" })

    expect run_command("family cartons") == CommandResult {
      stderr: "grasp-rules: saved rules/family/cartons.rules\n",
      stdout: """
        Top choice in each scene, compared with the one before this edit:
        bin: b -> c
          b was usable, and is forbidden (family cartons, line 1)
          c is usable
        1 of 1 scene changed.

        """,
    }

    expect read_file("shown/2") == "forbid x 0..10\n"
    expect read_file(cartons_sheet) == "forbid x 0..20\n"
  })
}

test "an unchanged sheet reproduces the ranking" with scenarios {
  in_cell(() => {
    will_type(["forbid x 0..10\nprefer x 20..30\n"])
    first = run_command("--full product tea")
    again = run_command("--full product tea")
    expect again.exit_code == 0 and again.stderr == no_cartons_sheet
    expect again.stdout.contains("bin: c, unchanged")
    expect ranked_rows(first).size == 3
    expect ranked_rows(again) == ranked_rows(first)
    expect ranked_rows(run_command("--full rank")) == ranked_rows(first)
  })
}

test "only a product or family in the catalog has a sheet" with scenarios {
  in_cell(() => {
    expect run_command("product cartons") == failure("products.json: there's no product cartons")
    expect run_command("family ../tea") == failure("products.json: there's no family ../tea")
    expect read_file("shown/1") is none
  })
}

test "a refused sheet reopens with comments, which aren't saved" with scenarios {
  in_cell(() => {
    will_type([clash, clash_with_comments.replace("5..30", "20..30")])
    result = run_command("product tea")
    expect read_file("shown/2") == clash_with_comments
    expect result.exit_code == 0 and result.stdout.contains("bin: a -> c")
    expect read_file(tea_sheet) == "forbid x 0..10\nprefer x 20..30\n"
  })
}

test "closing a refused sheet unchanged gives up, and nothing is saved or ranked" with scenarios {
  in_cell(() => {
    write_file(tea_sheet, "max-tilt 5\n")
    will_type([clash])
    result = run_command("product tea")
    expect result.exit_code == 1 and result.stdout == ""
    expect read_file("shown/2") == clash_with_comments and read_file("shown/3") is none
    expect read_file(tea_sheet) == "max-tilt 5\n"
    expect result.stderr.contains("what you wrote is kept in rules/drafts/product-tea-1.rules")
    expect read_file("rules/drafts/product-tea-1.rules") == clash
  })
}

test "a note that's typed after a complaint is saved" with scenarios {
  in_cell(() => {
    expect type_after_complaint("  # ask Ann first", mended: "20..30") == 0
    expect read_file(tea_sheet) == "forbid x 0..10\nprefer x 20..30  # ask Ann first\n"
  })
}

test "typing after a complaint isn't giving up, and what's typed stays a comment" with scenarios {
  in_cell(() => {
    expect type_after_complaint(" y 40..50", mended: "5..30") == 1
    expect read_file("shown/3") is not none
    expect read_file("rules/drafts/product-tea-1.rules")
      == "forbid x 0..10\nprefer x 5..30  # y 40..50\n"
  })
}

test "a sheet that was broken by hand opens with its comments, and can be mended" with scenarios {
  in_cell(() => {
    write_file(tea_sheet, clash)
    will_type(["forbid x 0..10\n"])
    result = run_command("product tea")
    expect read_file("shown/1") == clash_with_comments
    expect result.stdout.contains("compared with the planner's:\nbin: a -> b")
  })
}

test "a saved sheet that's only refused for what the editor isn't shown is mended by opening it"
    with scenarios {
  in_cell(() => {
    write_file(
      tea_sheet,
      each(
        "\u{feff}\u{feff}forbid x 0..10\n",
        "forbid x 0..10  #! REFUSED: one !#\r#! REFUSED: two !#\n",
      ),
    )
    expect run_command("rank").exit_code == 1
    result = run_command("product tea")
    expect read_file(tea_sheet) == "forbid x 0..10\n"
    expect result.stdout.contains("compared with the planner's:\nbin: a -> b")
  })
}

test "any saved sheet that's closed unchanged is refused just if it was shown with a complaint" (
  byte_order_marks: Few,
  pieces: List<Piece>,
) with scenarios {
  in_cell(() => {
    write_file(tea_sheet, "\u{feff}".repeat(byte_order_marks) + text_of(pieces))
    was_refused = run_command("rank").exit_code == 1
    result = run_command("product tea")
    shown = read_file("shown/1") else panic("the editor opened")
    expect read_file("shown/2") is none
    if shown != editing.without_complaints(shown) {
      expect result.exit_code == 1
    } else {
      expect result.exit_code == 0
      expect result.stdout.contains("compared with the planner's") == was_refused
    }
  })
}
