// Fits a sheet to each product that it covers, by placing its measured ends on that product's
// extent.
import ./catalog { Product }
import ./extents { Bounds, Extent }
import ./sheets { Effect, Rule, Sheet }

// A rule as it's written, before it's placed.
pub data WrittenRule { line: Size, effect: Effect, bounds: Bounds }

pub fn WrittenRule.on(self, extent: Extent?) -> Rule? {
  claim every rule: Rule {
    (result == rule)
      == (rule.line == @line and rule.effect == @effect and @bounds.come_to(extent, rule.zone))
  }

  zone = @bounds.on(extent) catch _ { return none }
  Rule { line: @line, effect: @effect, zone }
}

// Leaves out the rules that can't be placed. With no extent, those are the measured ones.
pub fn placed(written: [WrittenRule], extent: Extent?) -> List<Rule> {
  claim every rule: Rule {
    result.has(rule) == any source in written { source.on(extent) == rule }
  }

  written.filter_map(rule => rule.on(extent))
}

pub fn has_measured_end(written: [WrittenRule]) -> Bool {
  // A sheet with none comes out the same on every extent.
  claim result or every rule in written {
    every extent: Extent? {
      rule.on(extent) is not none and rule.on(extent) == rule.on(none)
    }
  }

  written.any(rule => rule.bounds.is_measured())
}

pub spec fn disagree_on(a: WrittenRule, b: WrittenRule, extent: Extent?) -> Bool {
  a.on(extent) is some(first) and b.on(extent) is some(second) and sheets.disagree(first, second)
}

// Rules with no measured end disagree even if the sheet covers no product.
pub spec fn clash(a: WrittenRule, b: WrittenRule, products: [Product]) -> Bool {
  disagree_on(a, b, none) or any product in products { disagree_on(a, b, product.extent) }
}

pub spec fn misfits(rule: WrittenRule, products: [Product]) -> Bool {
  any product in products { rule.on(product.extent) is none }
}

// For some product, the rule can't be placed or disagrees with another.
pub spec fn is_at_fault(rule: WrittenRule, written: [WrittenRule], products: [Product]) -> Bool {
  misfits(rule, products) or any other in written { clash(rule, other, products) }
}

// The rules are all of the written ones, in their order, as they come out on this extent.
pub spec fn are_placed(written: [WrittenRule], extent: Extent?, rules: [Rule]) -> Bool {
  rules.size == written.size and every index, rule in written { rule.on(extent) == rules[index] }
}

// Returns none if a rule can't be placed on this extent, or two disagree there.
fn place_all(written: [WrittenRule], extent: Extent?) -> Sheet? {
  claim if result is some(sheet) { are_placed(written, extent, sheet.rules) }
  claim (result is none) == any rule in written {
    rule.on(extent) is none or any other in written { disagree_on(rule, other, extent) }
  }

  var rules = List<Rule>()
  for rule in written { rules.push(try rule.on(extent)) }
  Sheet.of(rules)
}

// A sheet with no measured end is the same for every product. Products of one size share any other.
type Placements = fixed(Sheet) | by_extent(Map<Extent?, Sheet>)

// A sheet that has been accepted for all of its products.
pub type FittedSheet { pub readonly written: List<WrittenRule>, placements: Placements }
  claim match @placements {
    :fixed(sheet) => are_placed(@written, none, sheet.rules)
    :by_extent(by_extent) => every extent, sheet in by_extent {
      are_placed(@written, extent, sheet.rules)
    }
  }

// Returns none if, for any of the products, a rule can't be placed or two rules disagree.
pub fn FittedSheet.of(written: [WrittenRule], products: [Product]) -> FittedSheet? {
  claim (result is none) == any rule in written { is_at_fault(rule, written, products) }
  claim if result is some(sheet) {
    sheet.written == written and every product in products { sheet.fits(product.extent) }
  }

  if not has_measured_end(written) {
    return FittedSheet { written, placements: :fixed(try place_all(written, none)) }
  }

  if Sheet.of(placed(written, none)) is none { return none }
  prove every a in written {
    every b in written { not disagree_on(a, b, none) }
  }

  var by_extent = Map<Extent?, Sheet>()
  for product in products {
    invariant every extent, _ in by_extent { place_all(written, extent) is not none }

    if by_extent.has(product.extent) { continue }
    by_extent[product.extent] = try place_all(written, product.extent)
  }

  FittedSheet { written, placements: :by_extent(by_extent) }
}

pub spec fn FittedSheet.fits(self, extent: Extent?) -> Bool {
  match @placements {
    :fixed(_) => true
    :by_extent(by_extent) => by_extent.has(extent)
  }
}

// The rules for a product of this extent, as claims see them.
pub spec fn FittedSheet.rules_on(self, extent: Extent?) -> [Rule] {
  claim if @fits(extent) { are_placed(@written, extent, result) }

  match @placements {
    :fixed(sheet) => sheet.rules
    :by_extent(by_extent) => if by_extent.get(extent) is some(sheet) { sheet.rules } else { [] }
  }
}

pub fn FittedSheet.on(self, extent: Extent?) -> read Sheet {
  claim @fits(extent) and result.rules == @rules_on(extent)

  match @placements {
    :fixed(sheet) => sheet
    :by_extent(by_extent) =>
      by_extent.get(extent) else panic("a sheet is fitted to every product that it covers")
  }
}
