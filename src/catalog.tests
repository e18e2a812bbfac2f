test "products and families have separate names" {
  catalog = parse(`{"cereal": "cartons", "tea": "cartons", "mug": null}`)
  expect catalog.has(Owner { scope: :product, name: each("cereal", "tea", "mug") })
  expect catalog.has(Owner { scope: :family, name: "cartons" })
  expect not catalog.has(Owner { scope: :product, name: "cartons" })
  expect not catalog.has(Owner { scope: :family, name: "cereal" })
  expect catalog.family_of("tea") == Owner { scope: :family, name: "cartons" }
  expect catalog.family_of("mug") is none
}

test "a product has one family, and names are fit for files" {
  source =
    each(`{"tea": "cartons", "tea": "tins"}`, `{"../tea": null}`, `{"tea": ""}`, `{"tea": "a\nb"}`)
  expect parse(source) fails json.Error { .. }
}

const tea_entry =
  `{"family": "cartons", "extent_mm": {"x": [0, 100], "y": [-30, 30], "z": [-40, 0]}}`

fn with_tea(entry: Str) -> Catalog { parse("\{\"cereal\": \"cartons\", \"tea\": {entry}}") }

test "an entry may give an extent, with or without a family" {
  catalog = with_tea(tea_entry.replace("[-30, 30]", "[-100000, 0.001]"))
  expect catalog.family_of("tea") == Owner { scope: :family, name: "cartons" }
  expect catalog.extents.get("cereal") is none
  expect catalog.extents.get("tea") == Extent {
    x: Reach { min: 0, max: 100 },
    y: Reach { min: -100_000, max: 0.001 },
    z: Reach { min: -40, max: 0 },
  }

  loose = with_tea(tea_entry.replace(`"cartons"`, "null"))
  expect loose.family_of("tea") is none and loose.extents.has("tea")
}

test "a bad entry is refused under its product's name" {
  (good, bad) = each(
    (`"family": "cartons", `, ""),
    (`"cartons"`, `""`),
    (`"cartons"`, "5"),
    (`"cartons"`, `"cartons", "family": "tins"`),
    (`"cartons"`, `"cartons", "color": "red"`),
    (`, "extent_mm": {"x": [0, 100], "y": [-30, 30], "z": [-40, 0]}`, ""),
    (`{"x": [0, 100], "y": [-30, 30], "z": [-40, 0]}`, "null"),
    (`, "z": [-40, 0]`, ""),
    ("[-40, 0]", `[-40, 0], "w": [0, 1]`),
    ("[-40, 0]", `[-40, 0], "z": [-40, 0]`),
    ("[0, 100]", "[100, 0]"),
    ("[0, 100]", "[5, 5]"),
    ("[0, 100]", "[0]"),
    ("[0, 100]", "[0, 50, 100]"),
    ("[0, 100]", `[0, "100"]`),
    ("[0, 100]", "[0, 1.0001]"),
    ("[0, 100]", "[0, 100000.001]"),
    ("[0, 100]", "[-100000.001, 0]"),
    ("[0, 100]", "[0, 1e999]"),
    (tea_entry, "[]"),
  )
  _ = with_tea(tea_entry.replace(good, bad)) catch e {
    expect e.path.cut('.').0 == "tea"
    return
  }

  panic("the entry was accepted")
}

test "a sheet covers its product, or all of its family's" {
  catalog = with_tea(tea_entry)
  tea = Product { name: "tea", extent: catalog.extent_of("tea") }
  expect tea.extent is not none
  expect catalog.products_of(Owner { scope: :product, name: "tea" }) == [tea]
  expect catalog.products_of(Owner { scope: :family, name: "cartons" })
    == [Product { name: "cereal", extent: none }, tea]
  expect catalog.products_of(Owner { scope: each(Scope.all), name: "mug" }) == []
}
