// The cell's products, and the family and extent of each.
import json
import ./extents { Extent, Length, Reach }
import ./verdicts { Scope }

// A name is also the name of its sheet's file.
pub type Name = Text
  where not it.is_empty() and it.chars.all(c => c != '/' and not c.is_unsafe_to_print()),
    "can't be empty, or have a slash or a control character"

// The product or family that a sheet is for.
pub data Owner { scope: Scope, name: Text }

pub fn Owner.title(self) -> Text { "{@scope.name} {@name}" }

pub data Product { name: Text, extent: Extent? }

pub type Catalog {
  pub readonly families: Map<Name, Name?>,
  pub readonly extents: Map<Name, Extent>,
}

// The library would also take a number that's in quotes.
fn parse_length(node: json.Node) -> Length {
  if node.value() is not :number(_) { fail node.error("must be a number") }
  node.decode_strict<Length>()
}

fn parse_reach(node: json.Node) -> Reach {
  ends = node.list(2, 2, parse_length)
  if ends[0] >= ends[1] {
    fail node.error("has to go from a lower number to a higher one")
  }

  Reach { min: ends[0], max: ends[1] }
}

fn parse_extent(node: json.Node) -> Extent {
  node.deny_unknown_names(["x", "y", "z"])
  Extent {
    x: parse_reach(node.at("x")),
    y: parse_reach(node.at("y")),
    z: parse_reach(node.at("z")),
  }
}

// An entry is a family, or an object with a family and an extent.
fn parse_entry(node: json.Node) -> (Name?, Extent?) {
  if node.value() is not :object(_) { return (node.decode_strict<Name?>(), none) }
  node.deny_unknown_names(["family", "extent_mm"])
  if node.has_duplicate_names() { fail node.error("has a field that appears twice") }
  family = node.get("family") else fail node.error("needs a family, which may be null")
  (family.decode_strict<Name?>(), parse_extent(node.at("extent_mm")))
}

// Reads an object such as `{"cereal": "cartons", "mug": null}`. A failure's path starts with the
// product at fault.
pub fn parse(source: [u8]) -> Catalog {
  // The parser would refuse a repeated name without saying whose it is.
  document = json.parse_with(source, json.Options { allow_duplicates: true })
  var catalog = Catalog { families: Map(), extents: Map() }
  for entry in document.root().entries() {
    name = Name.of(entry.name)
      else fail entry.value.error("its name can't be empty, or have a slash or a control character")
    if catalog.families.has(name) { fail entry.value.error("appears twice") }

    (family, extent) = parse_entry(entry.value)
    catalog.families[name] = family
    if extent is some(given) { catalog.extents[name] = given }
  }

  catalog
}

// The owner is the product itself, or the family that the catalog puts it in.
pub spec fn Catalog.is_owner_of(self, owner: Owner, product: Str) -> Bool {
  match owner.scope {
    :product => owner.name == product
    :family => @families.get(product) is some(some(family)) and family == owner.name
  }
}

pub fn Catalog.has(self, owner: Owner) -> Bool {
  claim result == any product, _ in @families { @is_owner_of(owner, product) }

  match owner.scope {
    :product => @families.has(owner.name)
    :family => @families.any((_, family) => family == owner.name)
  }
}

pub fn Catalog.family_of(self, product: Str) -> Owner? {
  claim every owner: Owner {
    (result == owner) == (owner.scope is :family and @is_owner_of(owner, product))
  }

  Owner { scope: :family, name: try try @families.get(product) }
}

pub fn Catalog.extent_of(self, product: Str) -> Extent? { copy try @extents.get(product) }

// The products that the owner's sheet covers.
pub fn Catalog.products_of(self, owner: Owner) -> List<Product> {
  claim every name, _ in @families {
    if @is_owner_of(owner, name) { result.has(Product { name, extent: @extent_of(name) }) }
  }

  claim every product in result {
    @is_owner_of(owner, product.name) and product.extent == @extent_of(product.name)
  }

  match owner.scope {
    :product if @has(owner) => [Product { name: owner.name, extent: @extent_of(owner.name) }]
    :product => []
    :family => @families.filter_map((name, family) => {
      if family == owner.name { Product { name, extent: @extent_of(name) } } else { none }
    })
  }
}
