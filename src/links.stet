// Finds the products and families that share a sheet, by a symbolic link or a hard link.
import file_details
import io
import system
import ./catalog { Owner, Product }
import ./cell { owners_with_sheets, read_catalog }
import ./layout { BadFile, sheet_folder, sheet_name, sheet_path }
import ./verdicts { Scope }

const max_links = 40  // Linux takes any more for a loop.

// A name in a folder. A save gives a new file to one name, and a hard link is another name.
data Place { folder: Path, name: Text }

fn Place.path(self) -> Path { "{@folder}/{@name}" }

// The place itself, unless it's a symbolic link, and otherwise the one that its links end at.
// They're followed one at a time, since the file that they lead to may not exist yet.
fn Place.end(self) -> Place {
  var place = copy self
  for _ in 0..=max_links {
    if file_details.metadata(place.path(), follow: false)?.kind != :link { return place }

    target = system.decode_file_name(file_details.link_target(place.path()))
    spelled = if target.starts_with("/") { target } else { "{place.folder}/{target}" }
    (folder, some(name)) = spelled.cut_last('/') else panic("both spellings have a slash")
    place = Place { folder: system.any_path(folder), name }
  }

  fail io.error(@path(), :invalid)
}

fn Place.is_same(self, other: Place) -> Bool {
  @name == other.name and io.is_same_file(@folder, other.folder)
}

// One owner's sheet may be a link to another's, and then an edit changes both.
pub fn share_a_sheet(cell: Path, first: Owner, second: Owner) -> Bool {
  io.is_same_file(sheet_path(cell, first), sheet_path(cell, second))
}

fn share_a_folder(cell: Path, first: Owner, second: Owner) -> Bool {
  io.is_same_file(sheet_folder(cell, first.scope), sheet_folder(cell, second.scope))
}

// Where the sheet's text is, or will be once it has been saved.
fn sheet_end(cell: Path, owner: Owner) -> Place {
  Place { folder: sheet_folder(cell, owner.scope), name: "{owner.name}.rules" }.end()
}

// A sheet that can't be reached stops the report, but not the saving of another. So it's passed
// over.
fn is_out_of_reach(e: io.Error) -> Bool { e.reason is :denied | :invalid | :not_folder }

// The other owners whose sheets pass the test.
fn others_where(cell: Path, owner: Owner, passes: fn(Owner) -> Bool fails io.Error) -> List<Owner> {
  var found = List<Owner>()
  for scope in Scope.all {
    var others = owners_with_sheets(cell, scope) catch failure {
      if failure is io.Error(e) and not is_out_of_reach(e) { fail e }
      continue
    }

    // If one folder is a link to the other, a first save gives a sheet to both owners of its name.
    others.push_unique(Owner { scope, name: owner.name })
    found += others.filter(other => {
      other != owner
        and (passes(other) catch e {
          if is_out_of_reach(e) { false } else { fail e }
        })
    })
  }

  found
}

// The owners whose sheets are links to this one. A link may have been made before the sheet's first
// save, when there's no file to compare.
pub fn linked_owners(cell: Path, owner: Owner) -> List<Owner> {
  end = sheet_end(cell, owner)
  others_where(cell, owner, other => {
    (sheet_end(cell, other).is_same(end) and share_a_folder(cell, owner, other))
      or share_a_sheet(cell, owner, other)
  })
}

// A save gives the sheet a new file, so another sheet that's a hard link would keep the old rules.
pub fn check_not_hard_linked(cell: Path, owner: Owner) {
  file = file_details.metadata(sheet_path(cell, owner), follow: true) else return
  if file.links == 1 { return }

  end = sheet_end(cell, owner)
  parted = others_where(cell, owner, other => {
    share_a_sheet(cell, owner, other) and not sheet_end(cell, other).is_same(end)
  })

  if parted.is_empty() { return }

  products = read_catalog(cell)
  other = parted.first_where(other => products.has(other)) else return
  fail BadFile {
    name: sheet_name(owner),
    problem: "it's hard-linked to {sheet_name(other)}, which a save would leave behind",
  }
}

// The products that an edit has to suit, by products.json as it is now. They include those of any
// sheet that's a link to this one.
pub fn covered_products(cell: Path, owner: Owner) -> List<Product> {
  claim if succeeds {
    last read_catalog(cell) returned products and every name, _ in products.families {
      if products.is_owner_of(owner, name) {
        result.has(Product { name, extent: products.extent_of(name) })
      }
    }
  }

  products = read_catalog(cell)
  linked = linked_owners(cell, owner).flat_map(other => products.products_of(other))
  products.products_of(owner) + linked
}
