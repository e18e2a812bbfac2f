test "products and families have separate names" {
  catalog = parse(`{"cereal": "cartons", "tea": "cartons", "mug": null}`)
  expect catalog.has(Owner { scope: :product, name: each("cereal", "tea", "mug") })
  expect catalog.has(Owner { scope: :family, name: "cartons" })
  expect not catalog.has(Owner { scope: :product, name: "cartons" })
  expect not catalog.has(Owner { scope: :family, name: "cereal" })
  expect catalog.family_of("tea") == Owner { scope: :family, name: "cartons" }
  expect catalog.family_of("mug") is none
}

test "a product has one family, and names are fit for files" {
  source =
    each(`{"tea": "cartons", "tea": "tins"}`, `{"../tea": null}`, `{"tea": ""}`, `{"tea": "a\nb"}`)
  expect parse(source) fails json.Error { .. }
}
