// The `rank` command, and the notes on a top choice that breaks its family's rules.
import server/scenarios { CommandResult, run_command, start_command, write_file }
import ../main { in_cartons_cell, in_cell, write_products }
import ./fixtures {
  bin, carton, cartons_sheet, cereal_sheet, label_rule, labeled_bin, leaning_30, sized_cereal,
  sized_tea, straight_down, tea_sheet, upright_scene,
}
import ./outputs { cartons_refused, failure, g1_unchanged }

// t1 and m1 touch the same point, which is in the tea's forbidden zone. The tea's rotation and t1's
// approach don't have a length of 1.
const tea_beside_mug = `
  {"items": [
    {"product": "tea",
      "pose": {"position_mm": [100, 0, 0], "rotation": {"x": 0, "y": 0, "z": 3, "w": 3}},
      "grasps": [
        {"id": "t1", "score": 0.9, "contact_mm": [100, 40, 0], "approach": [0, 0, -5]},
        {"id": "t2", "score": 0.5, "contact_mm": [140, 0, 0], "approach": [0, 0, -1]}]},
    {"product": "mug",
      "pose": {"position_mm": [60, 40, 0], "rotation": {"x": 0, "y": 0, "z": 0, "w": 1}},
      "grasps": [
        {"id": "m1", "score": 0.5, "contact_mm": [100, 40, 0], "approach": [0, 0, -1]},
        {"id": "m0", "score": 0.5, "contact_mm": [60, 40, 0], "approach": [0, 0, -1]}]}]}
  `

test "rank compares each scene with the planner's choice" with scenarios {
  in_cell(() => {
    write_file(cartons_sheet, "forbid x 0..10\n")
    write_file("scenes/a-gap.json", `{"items": []}`)
    write_file("scenes/bin.png", "not a recording")
    expect run_command("rank") == CommandResult {
      stdout: """
        Top choice in each scene, compared with the planner's:
        a-gap: no usable grasp, unchanged
        bin: a -> b
          a was usable, and is forbidden (family cartons, line 1)
          b is usable
        1 of 2 scenes changed.

        """,
    }
  })
}

test "in a cell that -C names, a neighbor's zone doesn't count, and ties keep their order"
    with scenarios {
  in_cell(() => {
    write_file("line-2/products.json", `{"tea": "cartons", "mug": null}`)
    write_file("line-2/{cartons_sheet}", "forbid x 10..70 y -30..30\n")
    write_file("line-2/scenes/bin.json", tea_beside_mug)
    expect run_command("-C line-2 rank --full") == CommandResult {
      stdout: """
        Top choice in each scene, compared with the planner's:
        bin: t1 -> t2
          t1 was usable, and is forbidden (family cartons, line 1)
          t2 is usable
            1.  t2  tea  0.5  usable
            2.  m1  mug  0.5  usable
            3.  m0  mug  0.5  usable
            -   t1  tea  0.9  forbidden (family cartons, line 1)
        1 of 1 scene changed.

        """,
    }
  })
}

test "rank ranks nothing while a saved sheet contradicts itself" with scenarios {
  in_cell(() => {
    write_file(tea_sheet, "forbid x 0..10\nprefer x 5..20\n")
    expect run_command("rank") == CommandResult {
      exit_code: 1,
      stderr: """
        grasp-rules: rules/product/tea.rules:1: disagrees with line 2, which prefers some of the same region
        grasp-rules: rules/product/tea.rules:2: disagrees with line 1, which forbids some of the same region
        grasp-rules: the sheet is refused, so no scene was re-ranked

        """,
    }
  })
}

test "equal tilt limits from different sides disagree" with scenarios {
  in_cell(() => {
    write_file(cartons_sheet, "max-tilt 20\n# the flap\nmax-tilt 20 from -x x -85..-75\n")
    expect run_command("rank") == cartons_refused([
      "1: disagrees with line 3, which sets max-tilt 20 from -x in some of the same region",
      "3: disagrees with line 1, which sets max-tilt 20 from +z in some of the same region",
    ])
  })
}

test "a file that's missing or damaged is named, and nothing is ranked" with scenarios {
  in_cell(() => {
    expect run_command("rank --cell elsewhere")
      == failure("elsewhere/products.json: no such file or folder")
    write_file("scenes/last.json", bin.replace("tea", "coffee"))
    expect run_command("rank") == failure("scenes/last.json: product coffee isn't in products.json")
  })
}

test "two items of a scene can't share a grasp's id" with scenarios {
  in_cell(() => {
    write_file(cartons_sheet, "forbid x 10..70\n")
    write_file("scenes/late.json", tea_beside_mug.replace("m1", "t1"))
    expect run_command("rank") == failure("scenes/late.json: two grasps have the id t1")
  })
}

test "a bad entry in products.json stops the report, and names its product" with scenarios {
  in_cartons_cell(() => {
    write_file(cartons_sheet, "max-tilt 20\n")
    write_file("scenes/bin.json", labeled_bin)
    write_products([sized_cereal, sized_tea])
    expect run_command("rank") == CommandResult { stdout: g1_unchanged }

    write_products([sized_cereal, carton("oolong", "100, 0")])
    expect run_command("rank")
      == failure("products.json: oolong.extent_mm.x: has to go from a lower number to a higher one")
  })
}

test "a reader that goes away ends the tool with 141" with scenarios {
  in_cell(() => {
    process = start_command("rank")
    process.close_output()
    expect process.wait_for_exit(1m) == 141
  })
}

test "a top choice that's over its family's tilt limit gets a note, before the rows"
    with scenarios {
  in_cartons_cell(() => {
    write_file(cartons_sheet, "# cartons\n{label_rule}max-tilt 20\n")
    write_file(cereal_sheet, "max-tilt 90 from -x\n")
    grasps = [("40", straight_down), ("-20", leaning_30), ("-30", straight_down)]
    write_file("scenes/bin.json", upright_scene("cereal", grasps))
    expect run_command("rank --full") == CommandResult {
      stdout: """
        Top choice in each scene, compared with the planner's:
        bin: g1 -> g2
          g1 was usable, and is forbidden (family cartons, line 2)
          g2 is usable
          note: g2 tilts 30 degrees, over a limit of 20 (family cartons, line 3) that product cereal overrides
            1.  g2  cereal  0.8  usable
            2.  g3  cereal  0.7  usable
            -   g1  cereal  0.9  forbidden (family cartons, line 2)
        1 of 1 scene changed.

        """,
    }
  })
}

test "a tilt gets no note at the limit, outside its box, or if it isn't the top choice's"
    with scenarios {
  in_cartons_cell(() => {
    write_file(cartons_sheet, "max-tilt 20 x -50..50\n")
    write_file(cereal_sheet, "max-tilt 45\n")
    leaning_10 = "0.1736482, 0, -0.9848078"
    leaning_20 = "0.3420201, 0, -0.9396926"
    leaning_40 = "0.6427876, 0, -0.7660444"
    write_file("scenes/equal.json", upright_scene("cereal", [("0", leaning_20), ("0", leaning_40)]))
    write_file("scenes/outside.json", upright_scene("cereal", [("50.001", leaning_40)]))
    write_file("scenes/over.json", upright_scene("cereal", [("50", "0.3421841, 0, -0.9396329")]))
    write_file("scenes/tea.json", upright_scene("tea", [("0", leaning_30), ("0", leaning_10)]))
    expect run_command("rank") == CommandResult {
      stdout: """
        Top choice in each scene, compared with the planner's:
        equal: g1, unchanged
        outside: g1, unchanged
        over: g1, unchanged
          note: g1 tilts 20.01 degrees, over a limit of 20 (family cartons, line 1) that product cereal overrides
        tea: g1 -> g2
          g1 was usable, and is too tilted: 30 degrees, over 20 (family cartons, line 1)
          g2 is usable
        1 of 4 scenes changed.

        """,
    }
  })
}

test "the note on tilt follows the one on a zone, and names the first limit that's exceeded"
    with scenarios {
  in_cartons_cell(() => {
    limits =
      "max-tilt 35 x 0..40 y -30..0\nmax-tilt 12.5 from -x x 40..80\nmax-tilt 10 x 0..40 y 0..30\n"
    write_file(cartons_sheet, limits + label_rule)
    write_file(cereal_sheet, "prefer x 30..50\nmax-tilt 45\n")
    write_file("scenes/bin.json", upright_scene("cereal", [("40", leaning_30)]))
    expect run_command("rank") == CommandResult {
      stdout: """
        Top choice in each scene, compared with the planner's:
        bin: g1, unchanged
          note: g1 is in a forbidden zone (family cartons, line 4) that product cereal overrides
          note: g1 tilts 60 degrees, over a limit of 12.5 (family cartons, line 2) that product cereal overrides
        0 of 1 scene changed.

        """,
    }
  })
}
