// These tests run the real main on a simulated machine.
import server/scenarios { CommandResult, read_file, run_command, start_command, write_file }

const products = `{"tea": "cartons", "mug": null}`

// The tea is turned half way round, so a, b and c are at 5, 15 and 25 along its own x.
const bin = `
  {"items": [{
    "product": "tea",
    "pose": {"position_mm": [100, 0, 0], "rotation": {"x": 0, "y": 0, "z": 1, "w": 0}},
    "grasps": [
      {"id": "a", "score": 0.9, "contact_mm": [95, 0, 0], "approach": [0, 0, -1]},
      {"id": "b", "score": 0.8, "contact_mm": [85, 0, 0], "approach": [0, 0, -1]},
      {"id": "c", "score": 0.7, "contact_mm": [75, 0, 0], "approach": [0, 0, -1]}]}]}
  `

const tea_sheet = "rules/product/tea.rules"
const cartons_sheet = "rules/family/cartons.rules"

fn in_cell(scene: fn()) {
  scenarios.run(
    main,
    autostart: false,
    files: [("products.json", products), ("scenes/bin.json", bin)],
    scene,
  )
}

fn failure(message: Str) -> CommandResult {
  CommandResult { exit_code: 2, stderr: "grasp-rules: {message}\n" }
}

test "rank compares each scene with the planner's choice" with scenarios {
  in_cell(() => {
    write_file(cartons_sheet, "forbid x 0..10\n")
    write_file("scenes/a-gap.json", `{"items": []}`)
    write_file("scenes/bin.png", "not a recording")
    expect run_command("rank") == CommandResult {
      stdout: """
        Top choice in each scene, compared with the planner's:
        a-gap: no usable grasp, unchanged
        bin: a -> b
          a was usable, and is forbidden (family cartons, line 1)
          b is usable
        1 of 2 scenes changed.

        """,
    }
  })
}

test "rank ranks nothing while a saved sheet contradicts itself" with scenarios {
  in_cell(() => {
    write_file(tea_sheet, "forbid x 0..10\nprefer x 5..20\n")
    expect run_command("rank") == CommandResult {
      exit_code: 1,
      stderr: """
        grasp-rules: rules/product/tea.rules:1: disagrees with line 2, which prefers some of the same region
        grasp-rules: rules/product/tea.rules:2: disagrees with line 1, which forbids some of the same region
        grasp-rules: the sheet is refused, so no scene was re-ranked

        """,
    }
  })
}

test "a sheet that nothing uses gets a warning" with scenarios {
  in_cell(() => {
    write_file("rules/product/Tea.rules", "forbid\n")
    result = run_command("rank")
    expect result.exit_code == 0 and result.stdout.contains("bin: a, unchanged")
    expect result.stderr
      == "grasp-rules: warning: rules/product/Tea.rules isn't used, since products.json has no such product\n"
  })
}

test "a file that's missing or damaged is named, and nothing is ranked" with scenarios {
  in_cell(() => {
    expect run_command("rank --cell elsewhere")
      == failure("elsewhere/products.json: no such file or folder")
    write_file("scenes/last.json", bin.replace("tea", "coffee"))
    expect run_command("rank") == failure("scenes/last.json: product coffee isn't in products.json")
  })
}

test "a reader that goes away ends the tool with 141" with scenarios {
  in_cell(() => {
    process = start_command("rank")
    process.close_output()
    expect process.wait_for_exit(1m) == 141
  })
}
