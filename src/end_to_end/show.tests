// The `show` command.
import server/scenarios { CommandResult, run_command, write_file }
import ../main { in_cartons_cell, in_cell, write_products }
import ./fixtures {
  bin, carton, cartons_sheet, clash, label_rule, labeled_bin, leaning_30, no_turn, posed_scene,
  sized_cereal, sized_tea, straight_down, straight_up, tea_sheet, upright_scene, upside_down,
}
import ./outputs { failure }

test "show lists a product's rules, then its family's, and with --full its grasps" with scenarios {
  in_cell(() => {
    write_products([sized_tea])
    write_file(cartons_sheet, "# label\nforbid z -5..5 x 0..20.50\nmax-tilt 20.0 from +z\n")
    write_file(tea_sheet, "max-tilt 90 from -x x 20..30\nprefer x 10..20\n")
    write_file("scenes/a.json", upright_scene("tea", [
      ("-0.0001", leaning_30),
      ("40.5", leaning_30),
    ]))
    summary = """
      tea: x 0..100 y -30..30 z -40..0; 5 grasps
      product tea, line 1: max-tilt 90 from -x x 20..30; holds 1, decides 0
      product tea, line 2: prefer x 10..20; holds 1, decides 1
      family cartons, line 2: forbid x 0..20.5 z -5..5; holds 3, decides 2
      family cartons, line 3: max-tilt 20; holds 5, decides 1

      """
    expect run_command("show tea") == CommandResult { stdout: summary }
    expect run_command("show tea --full").stdout == summary + """
        a g1 at x 0 y 0 z 0: forbidden (family cartons, line 2)
        a g2 at x 40.5 y 0 z 0: too tilted: 30 degrees, over 20 (family cartons, line 3)
        bin a at x 5 y 0 z 0: forbidden (family cartons, line 2)
        bin b at x 15 y 0 z 0: preferred (product tea, line 2)
        bin c at x 25 y 0 z 0: usable

      """
  })
}

test "show counts only its own product's grasps, which may have no extent" with scenarios {
  in_cell(() => {
    write_file("rules/product/mug.rules", "forbid x 40..70.50  # handle\n\nmax-tilt 15\n")
    write_file(cartons_sheet, label_rule)
    write_file("scenes/mug.json", upright_scene("mug", [("0", straight_down)]))
    expect run_command("show mug") == CommandResult {
      stdout: """
        mug: no extent; 1 grasp
        product mug, line 1: forbid x 40..70.5; holds 0, decides 0
        product mug, line 3: max-tilt 15; holds 1, decides 0

        """,
    }
  })
}

test "show gives measured ends in millimeters" with scenarios {
  in_cartons_cell(() => {
    write_products([sized_cereal, carton("tea", "0, 100", "-30.001, 20", "-40, 0.001")])
    write_file(cartons_sheet, """
      # label
      forbid z -5..max+5 y 50%-20..50%+20 x max-70..max-10
      max-tilt 20.0 from +z x 10%..max
      max-tilt 12.50 from -x x min-5..min+5
      """)
    write_file(tea_sheet, "prefer x min+10..40%\nforbid z min..50% x 50..max\n")
    a = ["135, 50, 600", "160, 35, 600"].map(at => (at, straight_up))
    b = [("95.5, -2.25, 0", leaning_30), ("60, 15.001, 0", straight_down), ("0, 0, -20", "1, 0, 0")]
    write_file("scenes/a.json", posed_scene("tea", "100, 50, 600", upside_down, a))
    write_file("scenes/b.json", posed_scene("tea", "0, 0, 0", no_turn, b))
    write_file("scenes/c.json", labeled_bin)
    expect run_command("show tea --full") == CommandResult {
      stdout: """
        tea: x 0..100 y -30.001..20 z -40..0.001; 5 grasps
        product tea, line 1: prefer x 10..40; holds 1, decides 1
        product tea, line 2: forbid x 50..100 z -40..-19.999; holds 0, decides 0
        family cartons, line 2: forbid x 30..90 y -25..15 z -5..5.001; holds 2, decides 1
        family cartons, line 3: max-tilt 20 x 10..100; holds 4, decides 1
        family cartons, line 4: max-tilt 12.5 from -x x -5..5; holds 1, decides 0
          a g1 at x 35 y 0 z 0: preferred (product tea, line 1)
          a g2 at x 60 y 15 z 0: forbidden (family cartons, line 2)
          b g1 at x 95.5 y -2.25 z 0: too tilted: 30 degrees, over 20 (family cartons, line 3)
          b g2 at x 60 y 15.001 z 0: usable
          b g3 at x 0 y 0 z -20: usable

        """,
    }
  })
}

test "on a face that two boxes share, both hold a grasp and the stricter decides" with scenarios {
  in_cell(() => {
    write_file("products.json", `{"tea": null}`)
    write_file(tea_sheet, """
      prefer x 0..10
      forbid x 10..20
      max-tilt 45 x 20..30
      max-tilt 15 x 30..40
      """)
    write_file("scenes/bin.json", upright_scene("tea", [
      ("10", straight_down),
      ("9.999", straight_down),
      ("30", leaning_30),
      ("29.999", leaning_30),
    ]))
    expect run_command("show tea --full") == CommandResult {
      stdout: """
        tea: no extent; 4 grasps
        product tea, line 1: prefer x 0..10; holds 2, decides 1
        product tea, line 2: forbid x 10..20; holds 1, decides 1
        product tea, line 3: max-tilt 45 x 20..30; holds 2, decides 0
        product tea, line 4: max-tilt 15 x 30..40; holds 1, decides 1
          bin g1 at x 10 y 0 z 0: forbidden (product tea, line 2)
          bin g2 at x 9.999 y 0 z 0: preferred (product tea, line 1)
          bin g3 at x 30 y 0 z 0: too tilted: 30 degrees, over 15 (product tea, line 4)
          bin g4 at x 29.999 y 0 z 0: usable

        """,
    }
  })
}

test "show fails and warns as rank does, and only knows the catalog's products" with scenarios {
  in_cell(() => {
    (file, text) = each(
      (tea_sheet, clash),
      ("scenes/last.json", "damaged"),
      ("scenes/last.JSON", ""),
      ("rules/product/Tea.rules", ""),
    )
    write_file(file, text)
    ranked = run_command("rank")
    expect ranked.stderr != ""
    expect run_command("show mug") == CommandResult {
      ..ranked,
      stdout: if ranked.exit_code == 0 { "mug: no extent; 0 grasps\n" } else { "" },
    }

    expect run_command("show cartons") == failure("products.json: there's no product cartons")
  })
}

test "a recording can't send control characters to the terminal by show" with scenarios {
  in_cell(() => {
    write_file("scenes/\u{1b}.json", bin.replace(`"a"`, `"a\u001b[2J"`))
    result = run_command("show tea --full")
    expect result.exit_code == 0 and not result.stdout.contains("\u{1b}")
  })
}
