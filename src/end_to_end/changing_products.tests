// Changes to products.json that mend or spoil a sheet, even while it's open.
import server/scenarios { read_file, remove_file, run_command, write_file }
import ../main { edit_during, in_cartons_cell, in_cell, will_type, write_products }
import ./fixtures {
  cartons_draft, cartons_sheet, clash, label_rule, labeled_bin, measured_label, products,
  sized_cereal, sized_tea,
}
import ./outputs { cartons_refused, unplaced_label }

test "a product that joins a family while a sheet is open gets that family's rules" with scenarios {
  in_cell(() => {
    write_file("products.json", `{"tea": null, "mug": "cartons"}`)
    will_type(["forbid x 0..10\n"])
    result = edit_during("family cartons", () => write_file("products.json", products))
    expect result.exit_code == 0 and result.stdout.contains("bin: a -> b")
  })
}

test "an edit is checked against products.json as it is when the editor closes" with scenarios {
  in_cartons_cell(() => {
    write_file("scenes/bin.json", labeled_bin)
    will_type([measured_label])
    if each(true, false) {
      result = edit_during("family cartons", () => write_products([sized_cereal, sized_tea]))
      expect result.exit_code == 0 and result.stdout.contains("before this edit:\nbin: g1 -> g2")
      expect read_file(cartons_sheet) == measured_label and read_file("shown/2") is none
    } else {
      write_products([sized_cereal, sized_tea])
      result =
        edit_during("family cartons", () => write_products([sized_cereal, `"tea": "cartons"`]))
      expect result.exit_code == 1 and result.stdout == ""
      expect read_file("shown/2") == unplaced_label
      expect read_file(cartons_sheet) is none and read_file(cartons_draft) == measured_label
    }
  })
}

test "if products.json can't be read when the editor closes, the edit is kept as a draft"
    with scenarios {
  in_cartons_cell(() => {
    will_type([label_rule])
    is_removed = each(true, false)
    result = edit_during("family cartons", () => {
      if is_removed { remove_file("products.json") } else { write_file("products.json", "\{") }
    })

    expect result.exit_code == 2 and result.stdout == "" and result.stderr.contains("products.json")
    expect read_file(cartons_sheet) is none and read_file(cartons_draft) == label_rule
  })
}

test "a sheet that products.json has spoiled is like one that was broken by hand" with scenarios {
  in_cartons_cell(() => {
    write_products([sized_cereal, `"tea": "cartons"`])
    write_file("scenes/bin.json", labeled_bin)
    write_file(cartons_sheet, measured_label)
    expect run_command("family cartons")
      == cartons_refused(["1: product tea has no extent in products.json"])
    expect read_file("shown/1") == unplaced_label and read_file("shown/2") is none

    write_file("typed/2", label_rule)
    expect run_command("family cartons").stdout.contains("the planner's:\nbin: g1 -> g2")
  })
}

test "a sheet that's spoiled while it's open comes back with its comments" with scenarios {
  in_cartons_cell(() => {
    write_products([each(sized_cereal, `"cereal": "cartons"`), sized_tea])
    write_file(cartons_sheet, measured_label)
    result = edit_during("family cartons", () => write_products([sized_cereal, `"tea": "cartons"`]))
    expect result == cartons_refused(["1: product tea has no extent in products.json"])
    expect read_file("shown/2") == unplaced_label and read_file("shown/3") is none
  })
}

test "a sheet can be mended by changing products.json while it's open" with scenarios {
  in_cartons_cell(() => {
    write_file("scenes/bin.json", labeled_bin)
    write_file(cartons_sheet, measured_label)
    result = edit_during("family cartons", () => write_products([sized_cereal, sized_tea]))
    expect result.exit_code == 0 and result.stderr == ""
    expect result.stdout.contains("bin: g2, unchanged")
  })
}

test "a sheet whose family has gone is still refused if it contradicts itself" with scenarios {
  in_cartons_cell(() => {
    write_file("scenes/bin.json", labeled_bin)
    (typed, exit_code) = each((measured_label, 0), (measured_label + clash, 1))
    will_type([typed])
    result = edit_during("family cartons", () => write_products([`"cereal": null`]))
    expect result.exit_code == exit_code
    expect read_file(if exit_code == 0 { cartons_sheet } else { cartons_draft }) == typed
  })
}
