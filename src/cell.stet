// Reads a picking cell's folder: its products, its recorded scenes and its rule sheets.
import io
import ./catalog { Catalog, Owner, Product }
import ./faults { Complaint }
import ./fitting { FittedSheet, WrittenRule }
import ./layout {
  BadFile, check_reachable, is_hidden, rules_folder, sheet_folder, sheet_folder_name, sheet_name,
  sheet_path,
}
import ./ranking { Policy }
import ./scenes { Candidate }
import ./sheet_text
import ./verdicts { Scope }
import ./warnings

pub data RefusedSheet { name: Text, complaints: List<Complaint> }

pub fn read_catalog(cell: Path) -> Catalog {
  source = io.read("{cell}/products.json")
  catalog.parse(source) catch e {
    // The error's own text would hide the product's name.
    place = if e.path.is_empty() { "" } else { "{e.path}: " }
    fail BadFile { name: "products.json", problem: "{place}{e.reason}" }
  }
}

pub fn check_known(cell: Path, owner: Owner) {
  if not read_catalog(cell).has(owner) {
    fail BadFile { name: "products.json", problem: "there's no {owner.title()}" }
  }
}

// The folder for the owner's sheet was missing, or was listed and didn't have that file.
spec fn was_found_absent(cell: Path, owner: Owner) -> Bool {
  folder = sheet_folder(cell, owner.scope)
  io.list_names(folder) failed io.Error { reason: :missing, .. }
    or any io.list_names(listed) returned files {
      listed == folder and not files.has("{owner.name}.rules")
    }
}

spec fn are_rules_in(bytes: [u8], rules: [WrittenRule]) -> Bool {
  opaque

  any text: Text {
    text == bytes.utf8_lossy() and sheet_text.are_rules_of(text.lines(), rules)
  }
}

// The owner's file was read, and these are the rules in it.
spec fn was_read(cell: Path, owner: Owner, rules: [WrittenRule]) -> Bool {
  any io.read(path, _) returned bytes {
    path == sheet_path(cell, owner) and are_rules_in(bytes, rules)
  }
}

pub fn owners_with_sheets(cell: Path, scope: Scope) -> List<Owner> {
  claim if succeeds {
    every owner: Owner {
      if owner.scope == scope { result.has(owner) or was_found_absent(cell, owner) }
    }
  }

  files = io.list_names(sheet_folder(cell, scope)) catch io.Error { reason: :missing, .. } {
    check_reachable(sheet_folder_name(scope), [rules_folder(cell), sheet_folder(cell, scope)])
    return []
  }

  files.filter_map(file => Owner { scope, name: try file.strip_suffix(".rules") })
}

// Fails unless the text is accepted for the products. `name` is the file that it came from.
pub fn parse_sheet(name: Str, text: Str, products: [Product]) -> FittedSheet {
  claim if succeeds { sheet_text.are_rules_of(text.lines(), result.written) }
  claim if succeeds {
    every product in products { result.fits(product.extent) }
  }

  sheet_text.parse(text, products) catch refused {
    fail RefusedSheet { name, complaints: refused.complaints }
  }
}

fn read_sheet(cell: Path, owner: Owner, products: [Product]) -> FittedSheet {
  claim if succeeds { was_read(cell, owner, result.written) }
  claim if succeeds {
    every product in products { result.fits(product.extent) }
  }

  parse_sheet(sheet_name(owner), io.read(sheet_path(cell, owner)).utf8_lossy(), products)
}

// Reads the catalog and every sheet, and fails at the first that's refused.
pub fn read_policy(cell: Path) -> Policy {
  claim if succeeds {
    last read_catalog(cell) returned products and identical(result.products, products)
  }

  // Every sheet that was saved for a product or family in the catalog reaches the policy, whole.
  claim if succeeds {
    every owner: Owner {
      if result.products.has(owner) { result.sheets.has(owner) or was_found_absent(cell, owner) }
    }
  }

  claim if succeeds {
    every owner, sheet in result.sheets { was_read(cell, owner, sheet.written) }
  }

  // Each is placed for every product that it covers, whether or not that's in a scene.
  claim if succeeds {
    every product, _ in result.products.families { result.is_fitted_to(product) }
  }

  var policy = Policy { products: read_catalog(cell) }
  owners = owners_with_sheets(cell, :product) + owners_with_sheets(cell, :family)
  for index, owner in owners {
    invariant every done in owners[..index] {
      if policy.products.has(done) { policy.sheets.has(done) }
    }

    if not policy.products.has(owner) {
      warnings.warn_of_unused_sheet(owner)
      continue
    }

    policy.sheets[owner] = read_sheet(cell, owner, policy.products.products_of(owner))
  }

  policy
}

// The names are sorted, so a report doesn't depend on the order of files on the disk.
pub fn scene_names(cell: Path) -> List<Text> {
  io.list_names("{cell}/scenes")
    .filter(file => not is_hidden(file))
    .filter_map(file => Text(try file.strip_suffix(".json")))
}

pub fn read_scene(cell: Path, name: Str, products: Catalog) -> List<Candidate> {
  claim if succeeds {
    last scenes.parse returned recorded and identical(result, recorded)
  }

  source = io.read("{cell}/scenes/{name}.json")
  scenes.parse(source, products) catch damaged {
    fail BadFile { name: "scenes/{name}.json", problem: damaged.message }
  }
}
