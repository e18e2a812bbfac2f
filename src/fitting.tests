import ./extents { Length, Reach }
import ./zones { Span, Zone }

fn carton(length: Length) -> Product {
  side = Reach { min: -30, max: 30 }
  Product {
    name: "{length}",
    extent: Extent { x: Reach { min: 0, max: length }, y: side, z: side },
  }
}

const label = WrittenRule {
  line: 1,
  effect: :forbid,
  bounds: Bounds { x: :measured(:measured(100, -70), :measured(100, -10), "max-70..max-10") },
}

const tab = WrittenRule {
  line: 2,
  effect: :prefer,
  bounds: Bounds { x: :fixed(Span { low: 0, high: 40 }) },
}

test "each product gets the rules as they come out on its own extent" {
  sheet = FittedSheet.of([label, tab], [carton(110), carton(160), carton(110)])
    else panic("the boxes at most touch")
  expect sheet.on(carton(110).extent).rules.map(rule => rule.zone.x)
    == [Span { low: 40, high: 100 }, Span { low: 0, high: 40 }]
  expect sheet.on(carton(160).extent).rules[0].zone == Zone { x: Span { low: 90, high: 150 } }
}

test "one product is enough to refuse a sheet" {
  odd_one = each(carton(109.999), Product { name: "mug", extent: none })
  expect FittedSheet.of([label, tab], [carton(160), odd_one]) is none
  expect FittedSheet.of([tab], [carton(160), odd_one]) is not none
}

test "a sheet that covers no product is only refused for its fixed rules" {
  expect FittedSheet.of([label, tab], []) is not none
  expect FittedSheet.of([label, tab, WrittenRule { ..tab, line: 3, effect: :forbid }], []) is none
}
