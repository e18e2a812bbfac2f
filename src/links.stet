// Finds the products and families that share a sheet, by a symbolic link or a hard link.
import file_details
import io
import system
import unix
import ./catalog { Owner, Product }
import ./cell { owners_with_sheets, read_catalog }
import ./layout { BadFile, sheet_folder, sheet_name, sheet_path }
import ./verdicts { Scope }

const max_links = 40  // Linux takes any more for a loop.

// A name in a folder. A save gives a new file to one name, and a hard link is another name.
data Place { folder: Path, name: Text }

fn Place.path(self) -> Path { "{@folder}/{@name}" }

// The place itself, unless it's a symbolic link, and otherwise the one that its links end at.
// They're followed one at a time, since the file that they lead to may not exist yet.
fn Place.end(self) -> Place {
  var place = copy self
  for _ in 0..=max_links {
    if file_details.metadata(place.path(), follow: false)?.kind != :link { return place }

    target = system.decode_file_name(file_details.link_target(place.path()))
    spelled = if target.starts_with("/") { target } else { "{place.folder}/{target}" }
    (folder, some(name)) = spelled.cut_last('/') else panic("both spellings have a slash")
    place = Place { folder: system.any_path(folder), name }
  }

  fail io.error(@path(), :invalid)
}

fn Place.is_same(self, other: Place) -> Bool {
  @name == other.name and io.is_same_file(@folder, other.folder)
}

// Where the sheet's text is, or will be once it has been saved.
fn sheet_end(cell: Path, owner: Owner) -> Place {
  Place { folder: sheet_folder(cell, owner.scope), name: "{owner.name}.rules" }.end()
}

// Returns none if the sheet was never saved.
fn sheet_file(cell: Path, owner: Owner) -> unix.Metadata? {
  file_details.metadata(sheet_path(cell, owner), follow: true)
}

// How two owners can have one sheet. A save gives a new file to the place where the sheet ends, so
// all that matters is whether the other sheet ends there too.
pub type Link =
  | symbolic  // It does, by a link to the sheet or to its folder, so it follows each save.
  | hard      // It's the same file in another place, so a save would leave it with the old rules.

// The sheet that the others are compared with.
data Target { folder: Path, end: Place, file: unix.Metadata? }

fn Target.is_end_of(self, cell: Path, other: Owner) -> Bool { sheet_end(cell, other).is_same(@end) }

fn Target.is_file_of(self, cell: Path, other: Owner) -> Bool {
  @file is some(own) and sheet_file(cell, other) is some(theirs) and own.is_same_file(theirs)
}

fn Target.is_in_folder_of(self, cell: Path, other: Owner) -> Bool {
  io.is_same_file(@folder, sheet_folder(cell, other.scope))
}

fn Target.is_linked(self, cell: Path, other: Owner, link: Link) -> Bool {
  match link {
    // A link within the folder counts without comparing files. There's none before the first save,
    // and a link that leaves the folder and comes back can't be opened.
    :symbolic =>
      @is_end_of(cell, other) and (@is_in_folder_of(cell, other) or @is_file_of(cell, other))
    :hard => @is_file_of(cell, other) and not @is_end_of(cell, other)
  }
}

// A sheet that can't be reached stops the report, but not the saving of another. So it's passed
// over.
fn is_out_of_reach(e: io.Error) -> Bool { e.reason is :denied | :invalid | :not_folder }

// Those of the others who have this owner's sheet too, by any of these kinds of link.
pub fn linked_among(cell: Path, owner: Owner, others: [Owner], kinds: [Link]) -> List<Owner> {
  target = Target {
    folder: sheet_folder(cell, owner.scope),
    end: sheet_end(cell, owner),
    file: sheet_file(cell, owner) catch e {
      if is_out_of_reach(e) { none } else { fail e }
    },
  }

  others.filter(other => {
    if other == owner { return false }
    kinds.any(link => target.is_linked(cell, other, link)) catch e {
      if is_out_of_reach(e) { false } else { fail e }
    }
  })
}

// Everyone who has a sheet, or could get one by this owner's first save, with products first.
fn possible_sharers(cell: Path, owner: Owner) -> List<Owner> {
  var owners = List<Owner>()
  for scope in Scope.all {
    owners += owners_with_sheets(cell, scope) catch failure {
      if failure is io.Error(e) and not is_out_of_reach(e) { fail e }
      continue
    }

    // If one folder is a link to the other, a first save gives a sheet to both owners of its name.
    owners.push_unique(Owner { scope, name: owner.name })
  }

  owners
}

// Everyone else in the cell who has this owner's sheet, by either kind of link.
pub fn linked_owners(cell: Path, owner: Owner) -> List<Owner> {
  linked_among(cell, owner, possible_sharers(cell, owner), Link.all)
}

// Fails if a save would leave behind the sheet of another product or family in products.json. The
// call in saving.save_sheet is what prevents that. The others stop a command sooner, and each says
// why.
pub fn check_not_hard_linked(cell: Path, owner: Owner) {
  // Nearly every file has one name, and then there's no need to look at the other sheets.
  file = sheet_file(cell, owner) else return
  if file.links == 1 { return }

  parted = linked_among(cell, owner, possible_sharers(cell, owner), [:hard])
  if parted.is_empty() { return }

  products = read_catalog(cell)
  other = parted.first_where(other => products.has(other)) else return
  fail BadFile {
    name: sheet_name(owner),
    problem: "it's hard-linked to {sheet_name(other)}, which a save would leave behind",
  }
}

// The products that an edit has to suit, by products.json as it is now. They include those of any
// sheet that's a link to this one.
pub fn covered_products(cell: Path, owner: Owner) -> List<Product> {
  claim if succeeds {
    last read_catalog(cell) returned products and every name, _ in products.families {
      if products.is_owner_of(owner, name) {
        result.has(Product { name, extent: products.extent_of(name) })
      }
    }
  }

  products = read_catalog(cell)
  linked = linked_owners(cell, owner).flat_map(other => products.products_of(other))
  products.products_of(owner) + linked
}
