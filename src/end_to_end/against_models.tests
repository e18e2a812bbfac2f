// Whole runs, compared with the slow models in model.tests and measured_model.tests.
import server/scenarios { CommandResult, read_file, run_command, write_file }
import ../main { in_cell, rules_files, will_type, write_products }
import ../measured_model { MeasuredSheet, ModelExtent, ModelProduct }
import ../model { Family, ModelItem, ModelRule, ModelSheet, ModelSheets, Product }
import ./fixtures { cartons_sheet, products }
import ./outputs { cartons_refused, no_family_sheet, ranked_rows }

type Edited = product(Product) | family(Family)

fn Edited.command(self) -> Text {
  match self {
    :product(product) => "product {product.name}"
    :family(family) => "family {family.name}"
  }
}

fn Edited.file(self) -> Text { "rules/{@command().replace(" ", "/")}.rules" }

fn with_sheet(take sheets: ModelSheets, owner: Edited, sheet: ModelSheet) -> ModelSheets {
  match owner {
    :product(product) => sheets.products[Int(product)] = sheet
    :family(family) => sheets.families[Int(family)] = sheet
  }

  sheets
}

// Writes the cell's files, and returns the sheets as they were saved. An empty sheet gets no file.
fn write_model_cell(take sheets: ModelSheets, items: [ModelItem]) -> ModelSheets {
  write_file("products.json", model.products_file)
  write_file("scenes/bin.json", model.scene_file(items))
  for product in Product.all {
    write_mended(:product(product), edit sheets.products[Int(product)])
  }

  for family in Family.all {
    write_mended(:family(family), edit sheets.families[Int(family)])
  }

  sheets
}

fn write_mended(owner: Edited, edit sheet: ModelSheet) {
  sheet = model.mended(sheet)
  if not sheet.is_empty() { write_file(owner.file(), model.sheet_file(sheet)) }
}

fn unpadded_rows(result: CommandResult) -> List<Text> {
  ranked_rows(result).map(row => row.words().list().join(" "))
}

fn notes_in(result: CommandResult) -> List<Text> {
  result.stdout.lines().filter_map(line => Text(try line.strip_prefix("  note: ")))
}

fn commented_lines(text: Str) -> List<Int> {
  var numbers = List<Int>()
  for index, line in text.lines() {
    if line.contains("#! REFUSED: disagrees") { numbers.push(index + 1) }
  }

  numbers
}

// Puts every product of the model in one family.
fn write_sized_products(extents: [ModelExtent; 4], unsized: Product?) -> List<ModelProduct> {
  sized = Product.all.map(product => ModelProduct {
    product,
    extent: if product == unsized { none } else { extents[Int(product)] },
  })

  write_products(sized.map(product => product.entry()))
  sized
}

// The rules that `show` printed from one sheet, as a sheet.
fn shown_sheet(shown: CommandResult, owner: Str) -> Text {
  lines = shown.stdout.lines().filter(line => line.starts_with("{owner}, line "))
  lines.map(line => "{line.cut_text(": ").1?.cut(';').0 else ""}\n").join("")
}

fn Edited.copy_file(self) -> Text { "rules/previous/{@command().replace(" ", "-")}.rules" }

fn family_warnings(items: [ModelItem]) -> Text {
  Family.all
    .filter(family => read_file(Edited.family(family).file()) is none)
    .filter_map(family => {
      members = items.filter(item => item.product.family == family).map(item => item.product.name)
      no_family_sheet(family.name, try members.min())
    })
    .join("")
}

test "an edit's ranking, reasons, top choice and notes match the model, and repeat" (
  sheets: ModelSheets,
  owner: Edited,
  typed: ModelSheet,
  items: [ModelItem; 4],
) with scenarios {
  in_cell(() => {
    before = write_model_cell(sheets, items)
    after = with_sheet(before, owner, model.mended(typed))
    will_type([model.sheet_file(model.mended(typed))])
    result = run_command("--full {owner.command()}")
    expect result.exit_code == 0
    expect read_file(owner.file()) == model.sheet_file(model.mended(typed))
    expect unpadded_rows(result) == after.ranking(items)
    expect result.stdout.lines()[1] == "bin: {model.headline(before, after, items)}"
    expect notes_in(result) == after.notes(items)

    again = run_command("--full {owner.command()}")
    expect ranked_rows(again) == ranked_rows(result)
    expect notes_in(again) == notes_in(result)
    expect again.stdout.lines()[1] == "bin: {model.headline(after, after, items)}"
  })
}

// Few generated sheets override anything at the top choice, so this product's overrides it all.
test "with all of a family's rules overridden, the notes match the model" (
  family: ModelSheet,
  items: [ModelItem; 4],
) with scenarios {
  in_cell(() => {
    lifting: ModelSheet = [
      ModelRule { kind: :prefer, box: [none; 3] },
      ModelRule { kind: :tilt(:wide, :minus_x), box: [none; 3] },
    ]
    sheets = write_model_cell(
      ModelSheets { products: [lifting, lifting, lifting, lifting], families: [family, family] },
      items,
    )
    expect notes_in(run_command("rank")) == sheets.notes(items)
  })
}

test "refusals and their comments match the model" (
  owner: Edited,
  typed: ModelSheet,
  other_owner: Edited,
  saved: ModelSheet,
) with scenarios {
  if owner == other_owner { return }

  in_cell(() => {
    write_file("products.json", model.products_file)
    write_file(other_owner.file(), model.sheet_file(saved))
    will_type([model.sheet_file(typed)])
    result = run_command(owner.command())
    lines = model.contradicted_lines(typed)
    expect commented_lines(read_file("shown/2") else "") == lines
    expect (read_file(owner.file()) is none) == not lines.is_empty()
    if lines.is_empty() and model.contradicted_lines(saved).is_empty() {
      expect result.exit_code == 0
    } else {
      expect result.exit_code == 1 and result.stdout == ""
    }
  })
}

test "an edit and its undo give back the model's ranking, and touch no other sheet or copy" (
  sheets: ModelSheets,
  owner: Edited,
  typed: ModelSheet,
  items: [ModelItem; 4],
) with scenarios {
  in_cell(() => {
    before = write_model_cell(sheets, items)
    after = with_sheet(before, owner, model.mended(typed))
    everyone = Product.all.map(product => Edited.product(product))
      + Family.all.map(family => Edited.family(family))
    for other in everyone {
      write_file(other.copy_file(), "forbid  # {other.command()}\n")
    }

    others = rules_files().filter(((path, _)) => path != owner.file() and path != owner.copy_file())
    ranked = run_command("--full rank")
    old_text = read_file(owner.file()) else ""

    // The comment makes it a change, even if the rules are the same.
    new_text = "{model.sheet_file(model.mended(typed))}# edited\n"
    will_type([new_text])
    expect run_command(owner.command()).exit_code == 0

    for (was, now, sheet, kept) in [
      (after, before, old_text, new_text),
      (before, after, new_text, old_text),
    ] {
      result = run_command("--full undo {owner.command()}")
      expect result.stderr == "grasp-rules: restored {owner.file()}\n" + family_warnings(items)
      expect unpadded_rows(result) == now.ranking(items)
      expect result.stdout.lines()[1] == "bin: {model.headline(was, now, items)}"
      expect notes_in(result) == now.notes(items)
      own = [(owner.file(), concat([sheet])), (owner.copy_file(), concat([kept]))]
      expect rules_files() == (others + own).sorted()
      if sheet == old_text { expect run_command("--full rank").stdout == ranked.stdout }
    }
  })
}

test "show's counts, contacts and verdicts match the model" (
  sheets: ModelSheets,
  items: [ModelItem; 4],
) with scenarios {
  in_cell(() => {
    saved = write_model_cell(sheets, items)
    product = items[0].product
    output = run_command("show {product.name} --full").stdout
    grasps = 8 * items.count(item => item.product == product)
    expect output.lines()[0] == "{product.name}: no extent; {grasps} grasps"

    unspelled = output.lines()[1..].map(line => {
      if line.cut(';').1 is some(counts) { "{line.cut(':').0};{counts}" } else { Text(line) }
    })

    expect unspelled == saved.survey(product, items)
  })
}

test "a measured sheet is refused with the model's complaints, and otherwise saved" (
  extents: [ModelExtent; 4],
  unsized: Product?,
  rules: MeasuredSheet,
  is_straightened: Bool,
) with scenarios {
  in_cell(() => {
    sized = write_sized_products(extents, unsized)
    fitting = sized.filter(product => product.extent is not none)
    typed = rules.map(rule => {
      if is_straightened { measured_model.straightened(rule, fitting) } else { rule }
    })

    text = measured_model.sheet_file(typed)
    will_type([text])
    complaints = measured_model.complaints(typed, sized)
    expect run_command("family cartons").exit_code == if complaints.is_empty() { 0 } else { 1 }
    expect (read_file(cartons_sheet) == text) == complaints.is_empty()
    if complaints.is_empty() { return }

    expect (read_file("shown/2") else "").count("#! REFUSED") == complaints.size
    write_file(cartons_sheet, text)
    expect run_command("rank") == cartons_refused(complaints.map(complaint => complaint[..]))
  })
}

test "show prints the model's millimeters, and a product ranks as if those had been typed" (
  extents: [ModelExtent; 4],
  own: MeasuredSheet,
  inherited: MeasuredSheet,
  product: Product,
  items: [ModelItem; 4],
) with scenarios {
  in_cell(() => {
    sized = write_sized_products(extents, none)
    chosen = sized[Int(product)]
    write_file("scenes/bin.json", model.scene_file(items.map(item => ModelItem {
      ..item,
      product,
    })))

    sheets = [
      (Edited.product(product), measured_model.mended(own, [chosen])),
      (Edited.family(:cartons), measured_model.mended(inherited, sized)),
    ]
    for (owner, rules) in sheets { write_file(owner.file(), measured_model.sheet_file(rules)) }
    measured = run_command("rank --full")
    shown = run_command("show {product.name}")
    expect measured.exit_code == 0

    for (owner, rules) in sheets {
      typed = shown_sheet(shown, owner.command())
      expect typed == rules.map(rule => "{rule.text(chosen)}\n").join("")
      write_file(owner.file(), typed)
    }

    write_products([ModelProduct { product, extent: none }.entry()])
    expect run_command("rank --full") == measured
  })
}
