// Sheets and edits that aren't UTF-8.
import server/scenarios { CommandResult, read_file, read_file_bytes, run_command, write_file }
import ../main { edit_during, in_cell, will_type }
import ./fixtures { cartons_sheet, french_sheet, latin1, tea_sheet }
import ./outputs { failure, no_cartons_sheet }

fn not_opened(sheet: Str, line: Int) -> CommandResult {
  failure("{sheet}:{line}: isn't UTF-8, so the sheet wasn't opened")
}

fn unreadable_character(sheet: Str, line: Int) -> Text {
  "grasp-rules: warning: {sheet}:{line}: has a character that couldn't be read as UTF-8\n"
}

// What generated comments are made of.
table Character | bytes: [u8]              | is_utf8: Bool {
  accented      | [0xc3, 0x89]             | true
  emoji         | [0xf0, 0x9f, 0x93, 0xa6] | true
  replacement   | [0xef, 0xbf, 0xbd]       | true
  latin1        | [0xc9]                   | false
  cut_short     | [0xe2, 0x82]             | false
  surrogate     | [0xed, 0xa0, 0x80]       | false
}

type Comment = List<Character> where it.size <= 2
type Comments = List<Comment> where it.size <= 5

fn commented_sheet(comments: Comments) -> List<u8> {
  comments.flat_map(comment => {
    concat(["#", comment.flat_map(character => concat([" ", character.bytes])), "\n"])
  })
}

test "a sheet with a Latin-1 comment isn't opened, and is still used for ranking" with scenarios {
  in_cell(() => {
    write_file(cartons_sheet, latin1(french_sheet))
    will_type([french_sheet + "max-tilt 20\n"])
    expect run_command("family cartons") == not_opened(cartons_sheet, 4)
    expect read_file("shown/1") is none
    expect read_file_bytes(cartons_sheet) == latin1(french_sheet)

    for command in ["rank", "product tea"] {
      write_file("typed/1", "")
      result = run_command("--full {command}")
      expect result.exit_code == 0 and result.stdout.contains("forbidden (family cartons, line 2)")
      expect not result.stderr.contains("warning")
    }
  })
}

test "a comment that the editor writes in Latin-1 is saved, with a warning at each save"
    with scenarios {
  in_cell(() => {
    saved = "grasp-rules: saved {cartons_sheet}\n" + unreadable_character(cartons_sheet, 4)
    spoiled = "# cartons\nforbid x 0..10\n\n# \u{fffd}tiquette 20\u{fffd}\n"
    write_file("typed/1", latin1(french_sheet))
    first = run_command("family cartons")
    expect first.exit_code == 0 and first.stderr == saved
    expect read_file(cartons_sheet) == spoiled

    // Closing it unchanged saves nothing.
    expect run_command("family cartons").stderr == ""

    // The warning doesn't wait for a report.
    write_file("typed/3", spoiled + "max-tilt 20\n")
    write_file("scenes/bin.json", "damaged")
    last = run_command("family cartons")
    expect last.exit_code == 2 and last.stderr.starts_with(saved)
  })
}

test "adding a rule keeps every byte of a sheet's comments, or else the sheet isn't opened" (
  comments: Comments,
) with scenarios {
  in_cell(() => {
    saved = commented_sheet(comments)
    write_file(tea_sheet, saved)
    result = edit_during("product tea", () => {
      if read_file("shown/1") is some(text) { write_file("typed/1", "{text}forbid\n") }
    })

    if comments.find_where(comment => comment.any(character => not character.is_utf8)) is some(at) {
      expect read_file_bytes(tea_sheet) == saved and read_file("shown/1") is none
      expect result == not_opened(tea_sheet, at + 1)
    } else {
      expect result.exit_code == 0 and read_file_bytes(tea_sheet) == concat([saved, "forbid\n"])
    }
  })
}

test "a save names just the lines with a character that couldn't be read" (comments: Comments)
    with scenarios {
  in_cell(() => {
    write_file("typed/1", commented_sheet(comments))
    var expected = "grasp-rules: saved {tea_sheet}\n"
    for index, comment in comments {
      if comment.any(character => not character.is_utf8 or character is :replacement) {
        expected += unreadable_character(tea_sheet, index + 1)
      }
    }

    result = run_command("product tea")
    expect result.exit_code == 0 and result.stderr == expected + no_cartons_sheet
  })
}
