// The cell's products, and the family of each.
import json { Json }
import ./verdicts { Scope }

// A name is also the name of its sheet's file.
pub type Name = Text
  where not it.is_empty() and it.chars.all(c => c != '/' and not c.is_unsafe_to_print()),
    "can't be empty, or have a slash or a control character"

// The product or family that a sheet is for.
pub data Owner { scope: Scope, name: Text }

pub fn Owner.title(self) -> Text { "{@scope.name} {@name}" }

pub type Catalog { pub readonly families: Map<Name, Name?> }

// Reads an object such as `{"cereal": "cartons", "mug": null}`.
pub fn parse(source: [u8]) -> Catalog {
  Catalog { families: json.decode_strict<Map<Name, Name?>>(source) }
}

// The owner is the product itself, or the family that the catalog puts it in.
pub spec fn Catalog.is_owner_of(self, owner: Owner, product: Str) -> Bool {
  match owner.scope {
    :product => owner.name == product
    :family => @families.get(product) is some(some(family)) and family == owner.name
  }
}

pub fn Catalog.has(self, owner: Owner) -> Bool {
  claim result == any product, _ in @families { @is_owner_of(owner, product) }

  match owner.scope {
    :product => @families.has(owner.name)
    :family => @families.any((_, family) => family == owner.name)
  }
}

pub fn Catalog.family_of(self, product: Str) -> Owner? {
  claim every owner: Owner {
    (result == owner) == (owner.scope is :family and @is_owner_of(owner, product))
  }

  Owner { scope: :family, name: try try @families.get(product) }
}
