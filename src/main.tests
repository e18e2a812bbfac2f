// These tests run the real main on a simulated machine.
import file_details
import io
import system
import tasks
import server/scenarios {
  CommandResult, read_file, remove_file, run_command, start_command, wait, write_file,
}
import ./measured_model { MeasuredSheet, ModelExtent, ModelProduct }
import ./model { Family, ModelItem, ModelRule, ModelSheet, ModelSheets, Product }
import ./end_to_end/fixtures {
  bin, cartons_copy, cartons_sheet, cereal_sheet, clash, label_rule, labeled_bin, labeled_scene,
  products, sized_tea, straight_down, tea_copy, tea_sheet, upright_scene,
}
import ./end_to_end/outputs {
  cartons_refused, g1_to_g2, g1_unchanged, no_cartons_sheet, no_family_sheet, no_sheet, ranked_rows,
  restored, since_planner, unread_scene, unread_sheet,
}

pub fn edited_file() -> Path {
  "{Env.get("APP_FILE") else panic("std passes the file in this variable")}"
}

// Stands in for the shell that runs the editor. The nth time, it keeps what it was shown in
// shown/n, and types what's in typed/n, if there's such a file. It fails if fail/n exists.
pub fn fake_editor(_program: Str) -> u8 {
  {
    file = edited_file()
    io.make_folders("shown")
    turn = io.list_names("shown").size + 1
    io.save("shown/{turn}", io.read(file))
    _ = tasks.sleep(1s)
    if io.exists("typed/{turn}") { io.save(file, io.read("typed/{turn}")) }
    if io.exists("fail/{turn}") { 1 } else { 0 }
  } catch e {
    panic("the fake editor failed: {e}")
  }
}

// Sets what the operator types, each time that the editor opens.
pub fn will_type(texts: [Str]) {
  for index, text in texts { write_file("typed/{index + 1}", text) }
}

pub const widened = "forbid x 0..20\n"

pub fn widening_editor(_program: Str) -> u8 {
  io.save(edited_file(), widened) catch _ { return 1 }
  0
}

// Runs the steps in a cell that has `products`, the scene `bin` and any other files that are given.
pub fn in_cell(
  files: [(Str, [u8])] = [],
  editor: concurrent fn(Str) -> u8 = fake_editor,
  settings: [Str] = ["EDITOR=ed", "TMPDIR=temp"],
  steps: fn(),
) {
  usual: List<(Str, [u8])> = [
    ("products.json", products),
    ("scenes/bin.json", bin),
    ("temp/keep", ""),
  ]
  scenarios.run(
    main,
    autostart: false,
    settings: settings,
    files: usual + files,
    other_programs: editor,
    steps,
  )
}

// Starts a command, does something else while its editor is open for the first time, and waits for
// the command to end.
pub fn edit_during(command: Str, meanwhile: fn()) -> CommandResult {
  operator = start_command(command)
  wait(500ms)
  meanwhile()
  exit_code = operator.wait_for_exit(1m) else panic("the command ends")
  CommandResult { exit_code, stdout: operator.stdout(), stderr: operator.stderr() }
}

// A cell of cereal and tea, which has no scenes yet.
pub fn in_cartons_cell(steps: fn()) {
  in_cell(() => {
    write_file("products.json", `{"cereal": "cartons", "tea": "cartons"}`)
    remove_file("scenes/bin.json")
    steps()
  })
}

// Only the tea has an extent. The family has a sheet, and neither product has.
pub fn in_linkable_cell(steps: fn()) {
  in_cartons_cell(() => {
    write_products([sized_tea, `"cereal": "cartons"`])
    write_file("scenes/bin.json", labeled_bin)
    write_file(cartons_sheet, "")
    io.make_folders("rules/product/old")
    io.make_folders("rules/previous")
    file_details.make_symlink(".", "rules/product/same")
    steps()
  })
}

pub fn write_products(entries: [Text]) { write_file("products.json", "\{{entries.join(", ")}}") }

// The name and bytes of each file among the sheets, their copies and the drafts.
pub fn rules_files() -> List<(Text, List<u8>)> {
  var found = List<(Text, List<u8>)>()
  scenarios.main_host().edit_disk((edit disk) => {
    found = disk.files.filter_map((path, bytes) => {
      if path.starts_with("rules/") { (copy path, copy bytes) } else { none }
    })
  })

  found.sorted()
}

pub type Obstacle = file_for_folder | folder_for_copy | read_only_copy | read_only_folder

pub fn block_tea_copy(obstacle: Obstacle) {
  match obstacle {
    :file_for_folder => write_file("rules/previous", "")
    :folder_for_copy => write_file("{tea_copy}/notes", "")
    :read_only_copy => {
      write_file(tea_copy, "max-tilt 5\n")
      file_details.chmod(tea_copy, 0o444)
    }
    :read_only_folder => {
      write_file(tea_copy, "max-tilt 5\n")
      file_details.chmod("rules/previous", 0o555)
    }
  }
}

test "a sheet that nothing uses gets a warning" with scenarios {
  in_cell(() => {
    write_file("rules/product/Tea.rules", "forbid\n")
    result = run_command("rank")
    expect result.exit_code == 0 and result.stdout.contains("bin: a, unchanged")
    expect result.stderr
      == "grasp-rules: warning: rules/product/Tea.rules isn't used, since products.json has no such product\n"
        + no_sheet
  })
}

type Edited = product(Product) | family(Family)

fn Edited.command(self) -> Text {
  match self {
    :product(product) => "product {product.name}"
    :family(family) => "family {family.name}"
  }
}

fn Edited.file(self) -> Text { "rules/{@command().replace(" ", "/")}.rules" }

fn with_sheet(take sheets: ModelSheets, owner: Edited, sheet: ModelSheet) -> ModelSheets {
  match owner {
    :product(product) => sheets.products[Int(product)] = sheet
    :family(family) => sheets.families[Int(family)] = sheet
  }

  sheets
}

// Writes the cell's files, and returns the sheets as they were saved. An empty sheet gets no file.
fn write_model_cell(take sheets: ModelSheets, items: [ModelItem]) -> ModelSheets {
  write_file("products.json", model.products_file)
  write_file("scenes/bin.json", model.scene_file(items))
  for product in Product.all {
    write_mended(:product(product), edit sheets.products[Int(product)])
  }

  for family in Family.all {
    write_mended(:family(family), edit sheets.families[Int(family)])
  }

  sheets
}

fn write_mended(owner: Edited, edit sheet: ModelSheet) {
  sheet = model.mended(sheet)
  if not sheet.is_empty() { write_file(owner.file(), model.sheet_file(sheet)) }
}

fn unpadded_rows(result: CommandResult) -> List<Text> {
  ranked_rows(result).map(row => row.words().list().join(" "))
}

fn notes_in(result: CommandResult) -> List<Text> {
  result.stdout.lines().filter_map(line => Text(try line.strip_prefix("  note: ")))
}

test "an edit's ranking, reasons, top choice and notes match the model, and repeat" (
  sheets: ModelSheets,
  owner: Edited,
  typed: ModelSheet,
  items: [ModelItem; 4],
) with scenarios {
  in_cell(() => {
    before = write_model_cell(sheets, items)
    after = with_sheet(before, owner, model.mended(typed))
    will_type([model.sheet_file(model.mended(typed))])
    result = run_command("--full {owner.command()}")
    expect result.exit_code == 0
    expect read_file(owner.file()) == model.sheet_file(model.mended(typed))
    expect unpadded_rows(result) == after.ranking(items)
    expect result.stdout.lines()[1] == "bin: {model.headline(before, after, items)}"
    expect notes_in(result) == after.notes(items)

    again = run_command("--full {owner.command()}")
    expect ranked_rows(again) == ranked_rows(result)
    expect notes_in(again) == notes_in(result)
    expect again.stdout.lines()[1] == "bin: {model.headline(after, after, items)}"
  })
}

// Few generated sheets override anything at the top choice, so this product's overrides it all.
test "with all of a family's rules overridden, the notes match the model" (
  family: ModelSheet,
  items: [ModelItem; 4],
) with scenarios {
  in_cell(() => {
    lifting: ModelSheet = [
      ModelRule { kind: :prefer, box: [none; 3] },
      ModelRule { kind: :tilt(:wide, :minus_x), box: [none; 3] },
    ]
    sheets = write_model_cell(
      ModelSheets { products: [lifting, lifting, lifting, lifting], families: [family, family] },
      items,
    )
    expect notes_in(run_command("rank")) == sheets.notes(items)
  })
}

fn commented_lines(text: Str) -> List<Int> {
  var numbers = List<Int>()
  for index, line in text.lines() {
    if line.contains("#! REFUSED: disagrees") { numbers.push(index + 1) }
  }

  numbers
}

test "refusals and their comments match the model" (
  owner: Edited,
  typed: ModelSheet,
  other_owner: Edited,
  saved: ModelSheet,
) with scenarios {
  if owner == other_owner { return }

  in_cell(() => {
    write_file("products.json", model.products_file)
    write_file(other_owner.file(), model.sheet_file(saved))
    will_type([model.sheet_file(typed)])
    result = run_command(owner.command())
    lines = model.contradicted_lines(typed)
    expect commented_lines(read_file("shown/2") else "") == lines
    expect (read_file(owner.file()) is none) == not lines.is_empty()
    if lines.is_empty() and model.contradicted_lines(saved).is_empty() {
      expect result.exit_code == 0
    } else {
      expect result.exit_code == 1 and result.stdout == ""
    }
  })
}

test "a misnamed sheet, or folder of sheets, gets a warning" with scenarios {
  in_cartons_cell(() => {
    (file, named) = each(
      ("rules/family/cartons.rules.txt", "rules/family/cartons.rules.txt"),
      ("rules/families/cartons.rules", "rules/families"),
    )
    write_file("scenes/bin.json", labeled_bin)
    write_file(cereal_sheet, "max-tilt 20\n")
    write_file(file, label_rule)
    expect run_command("rank") == CommandResult {
      stdout: g1_unchanged,
      stderr: unread_sheet(named) + no_family_sheet("cartons", "cereal"),
    }
  })
}

test "a misnamed scene gets a warning, and a picture doesn't" with scenarios {
  in_cartons_cell(() => {
    write_file(cartons_sheet, label_rule)
    write_file("scenes/a.json", labeled_bin)
    write_file("scenes/b.JSON", labeled_bin)
    write_file("scenes/a.png", "picture")
    expect run_command("rank") == CommandResult {
      stderr: unread_scene("scenes/b.JSON"),
      stdout: """
        Top choice in each scene, compared with the planner's:
        a: g1 -> g2
          g1 was usable, and is forbidden (family cartons, line 1)
          g2 is usable
        1 of 1 scene changed.

        """,
    }
  })
}

test "a cell with no sheet gets a warning, and an empty sheet is a sheet" with scenarios {
  in_cartons_cell(() => {
    write_file("scenes/bin.json", labeled_bin)
    if each(true, false) {
      write_file("rules/drafts/family-cartons-1.rules", label_rule)
    }

    expect run_command("rank") == CommandResult { stdout: g1_unchanged, stderr: no_sheet }

    write_file(cartons_sheet, "")
    expect run_command("rank") == CommandResult { stdout: g1_unchanged }
  })
}

// What the names of generated files are made of.
table NamePiece | text: Str {
  tea           | "tea"
  rules         | ".rules"
  json          | ".json"
  upper_rules   | ".RULES"
  mixed_json    | ".JsoN"
  family        | "family"
  drafts        | "drafts"
  png           | ".png"
  hash          | "#"
  tilde         | "~"
  space         | " "
}

type FileName = List<NamePiece> where 1 <= it.size <= 3

table Folder | path: Str {
  rules      | "rules"
  product    | "rules/product"
  family     | "rules/family"
  scenes     | "scenes"
}

// A file that the operator puts in a folder by hand, or a folder there that holds one.
data Placed { folder: Folder, pieces: FileName, is_folder: Bool }

fn Placed.name(self) -> Text { @pieces.map(piece => piece.text).join("") }

fn Placed.path(self) -> Text { "{@folder.path}/{@name()}" }

fn Placed.is_leftover(self) -> Bool {
  @name().starts_with(".") or @name().starts_with("#") or @name().ends_with("~")
}

fn Placed.write(self) {
  match (@folder is :scenes, @is_folder) {
    (true, false) => write_file(@path(), bin)
    (true, true) => write_file("{@path()}/bin.json", bin)
    (false, false) => write_file(@path(), "forbid\n")
    (false, true) => write_file("{@path()}/tea.rules", "forbid\n")
  }
}

test "whatever is put among the sheets is used or reported" (placed: Placed) with scenarios {
  is_draft = placed.path() == "rules/drafts" and placed.is_folder
  if placed.folder is :scenes or placed.is_leftover() or is_draft { return }

  in_cell(() => {
    write_file("products.json", `{"tea": "tea"}`)
    placed.write()
    result = run_command(each("rank", "product tea"))
    expect result.stdout.contains("no usable grasp") or result.stderr.contains(placed.path())
  })
}

// README.md gives a use to this name. If it's the wrong kind of thing, the report stops.
fn Placed.is_read(self) -> Bool {
  match @folder {
    :rules => @name() == "family"
    :product | :family => @pieces.last() == :rules
    :scenes => @pieces.last() == :json
  }
}

// The warning for a name that isn't read, which is empty if it gets none.
fn Placed.warning(self) -> Text {
  if @is_leftover() or (@path() == "rules/drafts" and @is_folder) { return "" }
  if @folder is not :scenes { return unread_sheet(@path()) }
  if @is_folder or @pieces.has(:json) or @pieces.has(:mixed_json) { return unread_scene(@path()) }
  ""
}

type Clutter = List<Placed> where it.size <= 12

test "files that aren't read are named once, in order, and change nothing else" (
  clutter: Clutter,
  has_sheet: Bool,
  is_edit: Bool,
) with scenarios {
  in_cell(() => {
    if has_sheet { write_file(tea_sheet, "forbid x 0..10\n") }
    command = if is_edit { "--full product tea" } else { "--full rank" }
    tidy = run_command(command)

    var unread = clutter.filter(placed => not placed.is_read()).sorted_by(placed => placed.path())
    unread.dedup_by(placed => placed.path())
    for placed in unread { placed.write() }
    warnings = unread.map(placed => placed.warning()).join("")
    expect run_command(command) == CommandResult {
      stdout: tidy.stdout,
      stderr: if has_sheet { warnings + no_cartons_sheet } else { warnings + no_sheet },
    }
  })
}

test "an edit's warnings come after it's saved, sorted by their whole paths" with scenarios {
  in_cell(() => {
    if each(true, false) { write_file(tea_sheet, clash) }
    for path in ["rules/family/b", "rules/family.old/b", "rules/family/a b", "rules/family/a"] {
      write_file(path, "")
    }

    write_file("rules/family/cans.rules", "")
    write_file("rules/drafts", "")
    will_type(["forbid\n"])
    expect run_command("product tea").stderr
      == [
        "grasp-rules: saved rules/product/tea.rules\n",
        "grasp-rules: warning: rules/family/cans.rules isn't used, since products.json has no such family\n",
        unread_sheet("rules/drafts"),
        unread_sheet("rules/family.old"),
        unread_sheet("rules/family/a"),
        unread_sheet("rules/family/a b"),
        unread_sheet("rules/family/b"),
        no_cartons_sheet,
      ].join("")
  })
}

test "a rules folder that can't be listed doesn't stop the report" with scenarios {
  in_cell(() => {
    write_file(tea_sheet, "forbid x 0..10\n")
    listed = run_command("rank")
    file_details.chmod("rules", 0o311)
    expect run_command("rank") == CommandResult {
      stdout: listed.stdout,
      stderr: "grasp-rules: warning: rules couldn't be checked for misnamed files: access is denied\n"
        + no_cartons_sheet,
    }
  })
}

// Puts every product of the model in one family.
fn write_sized_products(extents: [ModelExtent; 4], unsized: Product?) -> List<ModelProduct> {
  sized = Product.all.map(product => ModelProduct {
    product,
    extent: if product == unsized { none } else { extents[Int(product)] },
  })

  write_products(sized.map(product => product.entry()))
  sized
}

test "a measured sheet is refused with the model's complaints, and otherwise saved" (
  extents: [ModelExtent; 4],
  unsized: Product?,
  rules: MeasuredSheet,
  is_straightened: Bool,
) with scenarios {
  in_cell(() => {
    sized = write_sized_products(extents, unsized)
    fitting = sized.filter(product => product.extent is not none)
    typed = rules.map(rule => {
      if is_straightened { measured_model.straightened(rule, fitting) } else { rule }
    })

    text = measured_model.sheet_file(typed)
    will_type([text])
    complaints = measured_model.complaints(typed, sized)
    expect run_command("family cartons").exit_code == if complaints.is_empty() { 0 } else { 1 }
    expect (read_file(cartons_sheet) == text) == complaints.is_empty()
    if complaints.is_empty() { return }

    expect (read_file("shown/2") else "").count("#! REFUSED") == complaints.size
    write_file(cartons_sheet, text)
    expect run_command("rank") == cartons_refused(complaints.map(complaint => complaint[..]))
  })
}

// The rules that `show` printed from one sheet, as a sheet.
fn shown_sheet(shown: CommandResult, owner: Str) -> Text {
  lines = shown.stdout.lines().filter(line => line.starts_with("{owner}, line "))
  lines.map(line => "{line.cut_text(": ").1?.cut(';').0 else ""}\n").join("")
}

test "show prints the model's millimeters, and a product ranks as if those had been typed" (
  extents: [ModelExtent; 4],
  own: MeasuredSheet,
  inherited: MeasuredSheet,
  product: Product,
  items: [ModelItem; 4],
) with scenarios {
  in_cell(() => {
    sized = write_sized_products(extents, none)
    chosen = sized[Int(product)]
    write_file("scenes/bin.json", model.scene_file(items.map(item => ModelItem {
      ..item,
      product,
    })))

    sheets = [
      (Edited.product(product), measured_model.mended(own, [chosen])),
      (Edited.family(:cartons), measured_model.mended(inherited, sized)),
    ]
    for (owner, rules) in sheets { write_file(owner.file(), measured_model.sheet_file(rules)) }
    measured = run_command("rank --full")
    shown = run_command("show {product.name}")
    expect measured.exit_code == 0

    for (owner, rules) in sheets {
      typed = shown_sheet(shown, owner.command())
      expect typed == rules.map(rule => "{rule.text(chosen)}\n").join("")
      write_file(owner.file(), typed)
    }

    write_products([ModelProduct { product, extent: none }.entry()])
    expect run_command("rank --full") == measured
  })
}

test "show's counts, contacts and verdicts match the model" (
  sheets: ModelSheets,
  items: [ModelItem; 4],
) with scenarios {
  in_cell(() => {
    saved = write_model_cell(sheets, items)
    product = items[0].product
    output = run_command("show {product.name} --full").stdout
    grasps = 8 * items.count(item => item.product == product)
    expect output.lines()[0] == "{product.name}: no extent; {grasps} grasps"

    unspelled = output.lines()[1..].map(line => {
      if line.cut(';').1 is some(counts) { "{line.cut(':').0};{counts}" } else { Text(line) }
    })

    expect unspelled == saved.survey(product, items)
  })
}

fn Edited.copy_file(self) -> Text { "rules/previous/{@command().replace(" ", "-")}.rules" }

fn family_warnings(items: [ModelItem]) -> Text {
  Family.all
    .filter(family => read_file(Edited.family(family).file()) is none)
    .filter_map(family => {
      members = items.filter(item => item.product.family == family).map(item => item.product.name)
      no_family_sheet(family.name, try members.min())
    })
    .join("")
}

test "an edit and its undo give back the model's ranking, and touch no other sheet or copy" (
  sheets: ModelSheets,
  owner: Edited,
  typed: ModelSheet,
  items: [ModelItem; 4],
) with scenarios {
  in_cell(() => {
    before = write_model_cell(sheets, items)
    after = with_sheet(before, owner, model.mended(typed))
    everyone = Product.all.map(product => Edited.product(product))
      + Family.all.map(family => Edited.family(family))
    for other in everyone {
      write_file(other.copy_file(), "forbid  # {other.command()}\n")
    }

    others = rules_files().filter(((path, _)) => path != owner.file() and path != owner.copy_file())
    ranked = run_command("--full rank")
    old_text = read_file(owner.file()) else ""

    // The comment makes it a change, even if the rules are the same.
    new_text = "{model.sheet_file(model.mended(typed))}# edited\n"
    will_type([new_text])
    expect run_command(owner.command()).exit_code == 0

    for (was, now, sheet, kept) in [
      (after, before, old_text, new_text),
      (before, after, new_text, old_text),
    ] {
      result = run_command("--full undo {owner.command()}")
      expect result.stderr == "grasp-rules: restored {owner.file()}\n" + family_warnings(items)
      expect unpadded_rows(result) == now.ranking(items)
      expect result.stdout.lines()[1] == "bin: {model.headline(was, now, items)}"
      expect notes_in(result) == now.notes(items)
      own = [(owner.file(), concat([sheet])), (owner.copy_file(), concat([kept]))]
      expect rules_files() == (others + own).sorted()
      if sheet == old_text { expect run_command("--full rank").stdout == ranked.stdout }
    }
  })
}

// Cereal is in scene a and tea is in b, and only tea's family is spelled as its sheet is.
fn write_misspelled_cell(family: Str) {
  write_products(["\"cereal\": \"{family}\"", `"tea": "cartons"`])
  write_file("scenes/a.json", labeled_bin)
  write_file("scenes/b.json", labeled_scene("tea"))
}

test "a misspelled family gets a warning, even when another product is shown" with scenarios {
  in_cartons_cell(() => {
    write_misspelled_cell("Cartons")
    write_file(cartons_sheet, "forbid x 10..70\n")
    expect run_command("rank") == CommandResult {
      stderr: no_family_sheet("Cartons", "cereal"),
      stdout: "{since_planner}\na: g1, unchanged\nb: {g1_to_g2}\n1 of 2 scenes changed.\n",
    }

    expect run_command("show tea") == CommandResult {
      stderr: no_family_sheet("Cartons", "cereal"),
      stdout: "tea: no extent; 2 grasps\nfamily cartons, line 1: forbid x 10..70; holds 1, decides 1\n",
    }
  })
}

test "an undo's report warns of a misspelled family too" with scenarios {
  in_cartons_cell(() => {
    write_misspelled_cell("carton")
    write_file(cartons_sheet, "")
    write_file(cartons_copy, "forbid x 10..70\n")
    quiet = restored(cartons_sheet, "a: g1, unchanged\nb: {g1_to_g2}\n1 of 2 scenes changed.")
    expect run_command("undo family cartons")
      == CommandResult { ..quiet, stderr: quiet.stderr + no_family_sheet("carton", "cereal") }
  })
}

test "a family's warning names its first product with a grasp, even one with its own sheet"
    with scenarios {
  in_cartons_cell(() => {
    write_file(
      "products.json",
      `{"pickles": "jars", "jam": "jars", "honey": "jars", "capers": "jars", "mug": null}`,
    )
    write_file("rules/product/jam.rules", "prefer x -30..0\n")
    write_file("scenes/a.json", labeled_scene("pickles"))
    write_file("scenes/b.json", labeled_scene("jam"))
    write_file("scenes/c.json", labeled_scene("mug"))
    write_file("scenes/d.json", upright_scene("honey", []))
    result = run_command("rank")
    expect result.exit_code == 0 and result.stderr == no_family_sheet("jars", "jam")
  })
}

// Each of these is in the order of its names' bytes.
const jar_families = ["Jars", "jam", "jars"]
const jar_products = ["Olives", "capers", "honey", "jam", "pickles"]

// An index in jar_families.
type JarFamily = Int where 0 <= it <= 2

// Where a product was recorded.
type Sighting = nowhere | without_grasps | early_scene | late_scene

data Jar { family: JarFamily?, has_sheet: Bool, sighting: Sighting }

test "every report warns of just the families that have a grasp and no sheet" (
  jars: [Jar; 5],
  has_sheet: [Bool; 3],
) with scenarios {
  in_cartons_cell(() => {
    var entries: List<Text> = [`"mug": null`]
    write_file("scenes/mug.json", upright_scene("mug", [("0", straight_down)]))
    for index, jar in reverse jars {
      name = jar_products[index]
      family = if jar.family is some(at) { "\"{jar_families[at]}\"" } else { "null" }
      entries.push("\"{name}\": {family}")
      if jar.has_sheet { write_file("rules/product/{name}.rules", "max-tilt 20\n") }
      match jar.sighting {
        :nowhere => {}
        :without_grasps => write_file("scenes/{name}.json", upright_scene(name, []))
        :early_scene => write_file("scenes/1{name}.json", labeled_scene(name))
        :late_scene => write_file("scenes/2{name}.json", labeled_scene(name))
      }
    }

    write_products(entries)
    write_file("scenes/notes.JSON", "")
    var warnings = "", is_any_sheet_used = jars.any(jar => jar.has_sheet)
    for index, family in jar_families {
      if has_sheet[index] and jars.any(jar => jar.family == index) {
        write_file("rules/family/{family}.rules", "")
        is_any_sheet_used = true
      } else if jars.find_where(jar => {
        jar.family == index and jar.sighting is :early_scene | :late_scene
      }) is some(first) {
        warnings += no_family_sheet(family, jar_products[first])
      }
    }

    // The first edit changes nothing, and the second gives the cell a sheet.
    write_file("typed/2", "max-tilt 5\n")
    for (command, news) in [
      ("rank", ""),
      ("show mug", ""),
      ("product mug", ""),
      ("product mug", "grasp-rules: saved rules/product/mug.rules\n"),
      ("undo product mug", "grasp-rules: restored rules/product/mug.rules\n"),
    ] {
      result = run_command(command)
      last = if is_any_sheet_used or news != "" { warnings[..] } else { no_sheet }
      expect result.exit_code == 0
      expect result.stderr == news + unread_scene("scenes/notes.JSON") + last
    }
  })
}

const mac_junk = "Mac OS X\n"

test "hidden files among the scenes are passed over, and #12.json is a scene" with scenarios {
  in_cartons_cell(() => {
    write_file(cartons_sheet, "forbid x 10..70\n")
    write_file("scenes/bin.json", labeled_bin)
    write_file("scenes/#12.json", labeled_scene("tea"))
    write_file("scenes/._bin.json", mac_junk)
    write_file("scenes/.old.json", labeled_bin)
    file_details.make_symlink("ann@cell.4242", "scenes/.#bin.json")
    expect run_command("rank") == CommandResult {
      stdout: "{since_planner}\n#12: {g1_to_g2}\nbin: {g1_to_g2}\n2 of 2 scenes changed.\n",
    }

    expect run_command("show cereal --full") == CommandResult {
      stdout: """
        cereal: no extent; 2 grasps
        family cartons, line 1: forbid x 10..70; holds 1, decides 1
          bin g1 at x 40 y 0 z 0: forbidden (family cartons, line 1)
          bin g2 at x -20 y 0 z 0: usable

        """,
    }

    write_file("scenes/_bin.json", mac_junk)
    result = run_command("rank")
    expect result.exit_code == 2 and result.stdout == ""
    expect result.stderr.contains("scenes/_bin.json")
  })
}

test "hidden files among the sheets get no warning, and a name with a dot keeps its sheet"
    with scenarios {
  in_cartons_cell(() => {
    write_products([`"tea": ".5l"`])
    write_file("scenes/bin.json", labeled_scene("tea"))
    write_file("rules/family/.5l.rules", "forbid x 10..70\n")
    write_file("rules/family/._.5l.rules", mac_junk)
    write_file("rules/product/._tea.rules", mac_junk)
    file_details.make_symlink("ann@cell.4242", "rules/family/.#cartons.rules")
    change = g1_to_g2.replace("cartons", ".5l")
    expect run_command("rank")
      == CommandResult { stdout: "{since_planner}\nbin: {change}\n1 of 1 scene changed.\n" }
  })
}

// What a hidden name may stand for.
type HiddenKind = junk | valid | folder | broken_link

data Hidden { folder: Folder, pieces: FileName, kind: HiddenKind }
type HiddenFiles = List<Hidden> where it.size <= 8

test "no hidden name in any folder changes what a command prints" (files: HiddenFiles)
    with scenarios {
  in_cell(() => {
    write_file(tea_sheet, "forbid x 0..10\n")
    write_file(cartons_sheet, "")
    commands = ["rank --full", "show tea --full", "product tea"]
    tidy = commands.map(command => run_command(command))
    for Hidden { folder, pieces, kind } in files {
      path = "{folder.path}/.{pieces.map(piece => piece.text).join("")}"
      if io.exists(system.any_path(path)) { continue }
      match kind {
        :junk => write_file(path, mac_junk)
        :valid => write_file(path, if folder is :scenes { bin } else { "forbid\n" })
        :folder => write_file("{path}/notes", "")
        :broken_link => file_details.make_symlink("gone", system.any_path(path))
      }
    }

    expect commands.map(command => run_command(command)) == tidy
  })
}
