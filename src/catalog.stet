// The cell's products, and the family of each.
import json { Json }
import ./verdicts { Scope }

// A name is also the name of its sheet's file.
pub type Name = Text
  where not it.is_empty() and it.chars.all(c => c != '/' and not c.is_unsafe_to_print()),
    "can't be empty, or have a slash or a control character"

// The product or family that a sheet is for.
pub data Owner { scope: Scope, name: Text }

pub fn Owner.title(self) -> Text { "{@scope.name} {@name}" }

pub type Catalog { families: Map<Name, Name?> }

// Reads an object such as `{"cereal": "cartons", "mug": null}`.
pub fn parse(source: [u8]) -> Catalog {
  Catalog { families: json.decode_strict<Map<Name, Name?>>(source) }
}

pub fn Catalog.has(self, owner: Owner) -> Bool {
  match owner.scope {
    :product => @families.has(owner.name)
    :family => @families.any((_, family) => family == owner.name)
  }
}

pub fn Catalog.family_of(self, product: Str) -> Owner? {
  Owner { scope: :family, name: try try @families.get(product) }
}
