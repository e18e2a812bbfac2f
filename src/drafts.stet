// Keeps what the operator typed when it can't be saved as a sheet.
import io
import tasks
import ./catalog { Owner }
import ./messages { tell }

// Saves the text under a name that no other draft has, and returns that name.
pub fn save_draft(cell: Path, owner: Owner, text: Str) -> Text {
  claim never uses files except [io.make_folders, io.save_new]
  claim if succeeds {
    any io.save_new(data: bytes) returned _ { bytes == text.bytes }
  }

  io.make_folders("{cell}/rules/drafts")
  var number = 0
  loop {
    number += 1
    file = "{owner.scope.name}-{owner.name}-{number}.rules"
    io.save_new("{cell}/rules/drafts/{file}", text) catch io.Error { reason: :exists, .. } {
      continue
    }

    return "rules/drafts/{file}"
  }
}

// Says where the text is, or prints it if no draft can be saved. A signal doesn't cut it short.
pub fn keep(cell: Path, owner: Owner, text: Str) {
  name = tasks.uncanceled(forever, () => save_draft(cell, owner, text)) catch e {
    tell("couldn't keep a draft ({e.unquoted()}), so here is what you wrote:")
    io.print_error(text)
    return
  }

  tell("what you wrote is kept in {name}")
}
