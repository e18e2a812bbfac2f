// What was typed is kept if the editor fails, the sheet can't be saved or a signal comes.
import io
import sim
import unix
import server/scenarios { read_file, run_command, start_command, wait, write_file }
import ../main {
  edit_during, edited_file, in_cell, in_linkable_cell, rules_files, widened, will_type,
}
import ./fixtures { clash, tea_copy, tea_draft, tea_sheet }
import ./outputs { failure }

// Types what's in the file `typed`, and makes the file `closed` as its last act.
fn closing_editor(_program: Str) -> u8 {
  {
    io.save(edited_file(), io.read("typed"), durable: false)
    io.save("closed", "", durable: false)
  } catch _ {
    return 1
  }

  0
}

test "an editor that fails changes nothing" with scenarios {
  in_cell(() => {
    write_file("fail/1", "")
    expect run_command("product tea") == failure("the editor failed, so the sheet wasn't saved")
    expect read_file(tea_sheet) is none
  })
}

test "an editor that fails on the second try doesn't lose the first, or an older draft"
    with scenarios {
  in_cell(() => {
    write_file("rules/drafts/product-tea-1.rules", "older")
    will_type([clash])
    write_file("fail/2", "")
    expect run_command("product tea").exit_code == 2
    expect read_file("rules/drafts/product-tea-1.rules") == "older"
    expect read_file("rules/drafts/product-tea-2.rules") == clash
  })
}

test "an editor that saves and then fails leaves its file" with scenarios {
  in_cell(() => {
    will_type(["forbid\n"])
    write_file("fail/1", "")
    result = run_command("product tea")
    expect result.exit_code == 2 and read_file(tea_sheet) is none
    expect read_file(result.stderr.words().last() else "") == "forbid\n"
  })
}

test "if no file can be written, the text is printed" with scenarios {
  in_cell(() => {
    write_file("rules/drafts", "a file in the folder's way")
    will_type([clash])
    expect run_command("product tea").stderr.contains("here is what you wrote:\n{clash}")
  })
}

test "an accepted edit that the disk won't take is kept as a draft" with scenarios {
  in_cell(() => {
    write_file(tea_sheet, "max-tilt 5\n")
    will_type(["forbid\n"])
    result = edit_during("product tea", () => {
      scenarios.main_host().edit_disk((edit disk) => disk.denied = [tea_sheet])
    })

    expect result.exit_code == 2 and result.stdout == ""
    scenarios.main_host().edit_disk((edit disk) => disk.denied = [])
    expect read_file(tea_sheet) == "max-tilt 5\n"
    expect read_file("rules/drafts/product-tea-1.rules") == "forbid\n"
  })
}

test "of two operators who edit a sheet at once, one saves it and the other keeps a draft"
    with scenarios {
  in_cell(() => {
    if each(true, false) { write_file(tea_sheet, "max-tilt 5\n") }
    will_type(["forbid x 0..10\n", "forbid x 0..20\n"])
    first = edit_during("product tea", () => {
      second = run_command("product tea")
      expect second.exit_code == 2
      expect second.stdout == "" and second.stderr.contains("someone else saved it")
    })

    expect first.exit_code == 0
    expect read_file(tea_sheet) == "forbid x 0..10\n"
    expect read_file("rules/drafts/product-tea-1.rules") == "forbid x 0..20\n"
  })
}

test "wherever a signal comes, what was typed is saved or a draft, and the operator is told which"
    with scenarios {
  run_as_written()  // Shorter tests try the command on damaged input.
  set_time_limit(120s)
  in_cell(editor: closing_editor, () => {
    old_text = "forbid x 0..10\n"
    typed = each(widened, clash, old_text)
    signal: unix.SignalKind = each(:int, :hup)
    operation = each(1..=200)
    write_file(tea_sheet, old_text)
    write_file("typed", typed)
    operator = start_command("product tea")

    // The operator is impatient, and a terminal that closes sends its signal more than once.
    (exit_code, sent) = sim.pause_at_file_operation(
      operation,
      1s,
      () => operator.wait_for_exit(1m),
      _ => {
        operator.signal(signal)
        wait(300ms)
        operator.signal(signal)
      },
    )

    if operation == 200 { expect sent is none }  // So no operation was left out.
    expect exit_code is not none
    if read_file("closed") is none {
      expect read_file(tea_sheet) == old_text and (read_file(tea_draft) else typed) == typed
      return
    }

    is_saved = typed != old_text and read_file(tea_sheet) == typed
    is_draft = typed != old_text and not is_saved
    expect read_file(tea_sheet) == if is_saved { typed } else { old_text }
    expect read_file(tea_copy) == if is_saved { old_text } else { none }
    expect read_file(tea_draft) == if is_draft { typed } else { none }
    expect operator.stderr().contains("saved {tea_sheet}") == is_saved
    expect operator.stderr().contains("kept in {tea_draft}") == is_draft
    expect rules_files().size == if typed == old_text { 1 } else { 2 }
  })
}

test "any request to stop ends a wait for a colleague's save at once, with a draft" with scenarios {
  in_linkable_cell(() => {
    signal: unix.SignalKind = each(:int, :hup, :term, :quit)
    will_type([widened])
    _turn = io.lock("rules/previous/")
    operator = start_command("product tea")
    wait(3s)
    operator.signal(signal)
    expect operator.wait_for_exit(1s) == Int(signal.exit_code())
    expect operator.stdout() == "" and operator.stderr().contains("kept in {tea_draft}")
    expect read_file(tea_sheet) is none and read_file(tea_draft) == widened
  })
}
