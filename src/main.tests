// Runs the real main on a simulated machine. The tests that use it are in end_to_end/, with a file
// for each subject.
import file_details
import io
import tasks
import server/scenarios { CommandResult, remove_file, start_command, wait, write_file }
import ./end_to_end/fixtures { bin, cartons_sheet, labeled_bin, products, sized_tea, tea_copy }

pub fn edited_file() -> Path {
  "{Env.get("APP_FILE") else panic("std passes the file in this variable")}"
}

// Stands in for the shell that runs the editor. The nth time, it keeps what it was shown in
// shown/n, and types what's in typed/n, if there's such a file. It fails if fail/n exists.
pub fn fake_editor(_program: Str) -> u8 {
  {
    file = edited_file()
    io.make_folders("shown")
    turn = io.list_names("shown").size + 1
    io.save("shown/{turn}", io.read(file))
    _ = tasks.sleep(1s)
    if io.exists("typed/{turn}") { io.save(file, io.read("typed/{turn}")) }
    if io.exists("fail/{turn}") { 1 } else { 0 }
  } catch e {
    panic("the fake editor failed: {e}")
  }
}

// Sets what the operator types, each time that the editor opens.
pub fn will_type(texts: [Str]) {
  for index, text in texts { write_file("typed/{index + 1}", text) }
}

pub const widened = "forbid x 0..20\n"

pub fn widening_editor(_program: Str) -> u8 {
  io.save(edited_file(), widened) catch _ { return 1 }
  0
}

// Runs the steps in a cell that has `products`, the scene `bin` and any other files that are given.
pub fn in_cell(
  files: [(Str, [u8])] = [],
  editor: concurrent fn(Str) -> u8 = fake_editor,
  settings: [Str] = ["EDITOR=ed", "TMPDIR=temp"],
  steps: fn(),
) {
  usual: List<(Str, [u8])> = [
    ("products.json", products),
    ("scenes/bin.json", bin),
    ("temp/keep", ""),
  ]
  scenarios.run(
    main,
    autostart: false,
    settings: settings,
    files: usual + files,
    other_programs: editor,
    steps,
  )
}

// Starts a command, does something else while its editor is open for the first time, and waits for
// the command to end.
pub fn edit_during(command: Str, meanwhile: fn()) -> CommandResult {
  operator = start_command(command)
  wait(500ms)
  meanwhile()
  exit_code = operator.wait_for_exit(1m) else panic("the command ends")
  CommandResult { exit_code, stdout: operator.stdout(), stderr: operator.stderr() }
}

// A cell of cereal and tea, which has no scenes yet.
pub fn in_cartons_cell(steps: fn()) {
  in_cell(() => {
    write_file("products.json", `{"cereal": "cartons", "tea": "cartons"}`)
    remove_file("scenes/bin.json")
    steps()
  })
}

// Only the tea has an extent. The family has a sheet, and neither product has.
pub fn in_linkable_cell(steps: fn()) {
  in_cartons_cell(() => {
    write_products([sized_tea, `"cereal": "cartons"`])
    write_file("scenes/bin.json", labeled_bin)
    write_file(cartons_sheet, "")
    io.make_folders("rules/product/old")
    io.make_folders("rules/previous")
    file_details.make_symlink(".", "rules/product/same")
    steps()
  })
}

pub fn write_products(entries: [Text]) { write_file("products.json", "\{{entries.join(", ")}}") }

// The name and bytes of each file among the sheets, their copies and the drafts.
pub fn rules_files() -> List<(Text, List<u8>)> {
  var found = List<(Text, List<u8>)>()
  scenarios.main_host().edit_disk((edit disk) => {
    found = disk.files.filter_map((path, bytes) => {
      if path.starts_with("rules/") { (copy path, copy bytes) } else { none }
    })
  })

  found.sorted()
}

pub type Obstacle = file_for_folder | folder_for_copy | read_only_copy | read_only_folder

pub fn block_tea_copy(obstacle: Obstacle) {
  match obstacle {
    :file_for_folder => write_file("rules/previous", "")
    :folder_for_copy => write_file("{tea_copy}/notes", "")
    :read_only_copy => {
      write_file(tea_copy, "max-tilt 5\n")
      file_details.chmod(tea_copy, 0o444)
    }
    :read_only_folder => {
      write_file(tea_copy, "max-tilt 5\n")
      file_details.chmod("rules/previous", 0o555)
    }
  }
}
