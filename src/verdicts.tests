import ./samples { fixed_sheet }
import ./zones { Millimeters }

// Judges a grasp at a place along x, which tilts by `tilt` from +z and by 90 degrees from the rest.
fn judged(product: Str, family: Str, x: Millimeters, tilt: Tilt = 0) -> Text {
  own = fixed_sheet(product)
  inherited = fixed_sheet(family)
  grasp = Grasp { contact: Point { x, y: 0, z: 0 }, tilts: [90, 90, 90, 90, tilt, 90] }
  match Rulebook { product: own, family: inherited }.judge(grasp) {
    :preferred(reason) => "preferred by {reason.scope.name} {reason.rule.line}"
    :allowed => "allowed"
    :refused(reason) => "refused by {reason.scope.name} {reason.rule.line}"
  }
}

test "with no rules, every grasp is allowed" (x: Millimeters, tilt: Tilt) {
  expect judged("", "", x, tilt) == "allowed"
}

test "either sheet can forbid or prefer" {
  expect judged("prefer x 20..30\nforbid x 0..10", "", 10) == "refused by product 2"
  expect judged("", "forbid x 0..10", 0) == "refused by family 1"
  expect judged("prefer x 20..30", "forbid x 0..10", 25) == "preferred by product 1"
  expect judged("forbid x 0..10", "prefer x 20..30", 25) == "preferred by family 1"
  expect judged("forbid x 0..10", "prefer x 20..30", 15) == "allowed"
}

test "a product's rule overrides its family's only where they overlap" {
  expect judged("prefer x 5..20", "forbid x 0..10", 5) == "preferred by product 1"
  expect judged("prefer x 5..20", "forbid x 0..10", 4.999) == "refused by family 1"
  expect judged("forbid x 5..20", "prefer x 0..10", 5) == "refused by product 1"
  expect judged("forbid x 5..20", "prefer x 0..10", 4.999) == "preferred by family 1"
}

test "a product's tilt limit overrides its family's, whether it's looser or tighter" {
  expect judged("max-tilt 30 x 0..10", "max-tilt 10", 5, tilt: 30) == "allowed"
  expect judged("max-tilt 30 x 0..10", "max-tilt 10", 5, tilt: 30.01) == "refused by product 1"
  expect judged("max-tilt 30 x 0..10", "max-tilt 10", 11, tilt: 30) == "refused by family 1"
  expect judged("max-tilt 5", "max-tilt 10", 5, tilt: 7) == "refused by product 1"
}

test "tilt is measured from the side that the rule names" {
  expect judged("max-tilt 45 from -x", "", 0, tilt: 0) == "refused by product 1"
}

test "a rule about tilt and a rule about place don't override each other" {
  expect judged("max-tilt 30", "forbid x 0..10", 5) == "refused by family 1"
  expect judged("prefer", "max-tilt 10", 5, tilt: 20) == "refused by family 1"
}

test "where two zones only touch, the stricter one holds" {
  expect judged("prefer x 10..20\nforbid x 0..10", "", 10) == "refused by product 2"
  expect judged("prefer x 10..20", "forbid x 0..10", 10) == "refused by family 1"
  expect judged("max-tilt 30 x 10..20", "max-tilt 5 x 0..10", 10, tilt: 20) == "refused by family 1"
}
