// Rules that are measured on each product's extent.
import server/scenarios { CommandResult, read_file, run_command, write_file }
import ../main { in_cartons_cell, write_products }
import ./fixtures {
  cartons_sheet, cereal_sheet, half_turn, labeled_bin, leaning_30, measured_label, no_turn,
  posed_scene, sized_cereal, sized_tea, straight_down, straight_up, tea_sheet, upright_scene,
  upside_down,
}
import ./outputs { cartons_refused, unplaced_label }

test "one family's line protects the label on each size of carton" with scenarios {
  in_cartons_cell(() => {
    write_products([sized_cereal, sized_tea])
    write_file(cartons_sheet, measured_label)
    on_cereal = ["110, 50, 600", "170, 30, 595", "180, 50, 600"].map(at => (at, straight_up))
    on_tea = ["220, 0, 0", "270, 20, 0", "270.001, 0, 0"].map(at => (at, straight_down))
    write_file("scenes/cereal.json", posed_scene("cereal", "100, 50, 600", upside_down, on_cereal))
    write_file("scenes/tea.json", posed_scene("tea", "300, 0, 0", half_turn, on_tea))
    expect run_command("rank --full") == CommandResult {
      stdout: """
        Top choice in each scene, compared with the planner's:
        cereal: g1 -> g3
          g1 was usable, and is forbidden (family cartons, line 1)
          g3 is usable
            1.  g3  cereal  0.7  usable
            -   g1  cereal  0.9  forbidden (family cartons, line 1)
            -   g2  cereal  0.8  forbidden (family cartons, line 1)
        tea: g1 -> g3
          g1 was usable, and is forbidden (family cartons, line 1)
          g3 is usable
            1.  g3  tea  0.7  usable
            -   g1  tea  0.9  forbidden (family cartons, line 1)
            -   g2  tea  0.8  forbidden (family cartons, line 1)
        2 of 2 scenes changed.

        """,
    }
  })
}

test "overrides and notes go by the boxes as they're placed" with scenarios {
  in_cartons_cell(() => {
    write_products([sized_cereal, sized_tea])
    write_file(cartons_sheet, "{measured_label}max-tilt 20 x 50%..max\n")
    write_file(cereal_sheet, "prefer x min..10\n")
    write_file(tea_sheet, "prefer x 0%..40%\nmax-tilt 45 x min..60%\n")
    a = [("10", straight_down), ("75", leaning_30), ("-40", leaning_30)]
    b = ["40.001", "95", "40"].map(x => (x, straight_down))
    c = [("60.001, 25, 0", leaning_30), ("60, 25, 0", leaning_30)]
    write_file("scenes/a.json", upright_scene("cereal", a))
    write_file("scenes/b.json", upright_scene("tea", b))
    write_file("scenes/c.json", posed_scene("tea", "0, 0, 0", no_turn, c))
    expect run_command("rank") == CommandResult {
      stdout: """
        Top choice in each scene, compared with the planner's:
        a: g1 -> g3
          g1 was usable, and is forbidden (family cartons, line 1)
          g3 was usable, and is preferred (product cereal, line 1)
        b: g1 -> g3
          g1 was usable, and is forbidden (family cartons, line 1)
          g3 was usable, and is preferred (product tea, line 1)
          note: g3 is in a forbidden zone (family cartons, line 1) that product tea overrides
        c: g1 -> g2
          g1 was usable, and is too tilted: 30 degrees, over 20 (family cartons, line 2)
          g2 is usable
          note: g2 tilts 30 degrees, over a limit of 20 (family cartons, line 2) that product tea overrides
        3 of 3 scenes changed.

        """,
    }
  })
}

test "a sheet is refused for a product that's in no scene" with scenarios {
  in_cartons_cell(() => {
    command = each("rank", "show cereal")
    write_file("scenes/bin.json", labeled_bin)
    write_products([sized_cereal, sized_tea])
    write_file(cartons_sheet, "forbid x max-70..max-10\nprefer x min..min+40\n")
    expect run_command(command) == cartons_refused([
      "1: disagrees with line 2, which prefers some of the same region for product tea",
      "2: disagrees with line 1, which forbids some of the same region for product tea",
    ])

    write_file(cartons_sheet, "prefer x min+60..max-60\n")
    expect run_command(command)
      == cartons_refused(["1: the range min+60..max-60 comes to 60..40 for product tea"])

    write_products([`"tin": "cartons"`, sized_cereal, sized_tea, `"mug": "cartons"`])
    write_file(cartons_sheet, "max-tilt 20\n{measured_label}")
    expect run_command(command)
      == cartons_refused(["2: product mug has no extent in products.json"])
  })
}

test "a # in a product's name doesn't keep a refused sheet open for ever" with scenarios {
  in_cartons_cell(() => {
    write_products([`"box #3": "cartons"`])
    write_file(cartons_sheet, measured_label)
    expect run_command("family cartons")
      == cartons_refused(["1: product box #3 has no extent in products.json"])
    expect read_file("shown/1") == unplaced_label.replace("tea", "box ＃3")
  })
}
