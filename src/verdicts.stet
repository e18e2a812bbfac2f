// What the rules say about one grasp.
import ./sheets { Rule, Sheet, Side, Tilt }
import ./zones { Point }

// The two sheets that apply to an item. One that was never written is empty.
pub data Rulebook { product: read Sheet, family: read Sheet }

// The same, as claims see it.
pub spec data ItemRules { product: List<Rule>, family: List<Rule> }

pub spec fn Rulebook.rules(self) -> ItemRules {
  ItemRules { product: @product.rules, family: @family.rules }
}

// A grasp in its product's coordinates. It has a tilt from each Side, in the order of that table.
pub data Grasp { contact: Point, tilts: [Tilt; 6] }

pub fn Grasp.tilt_from(self, side: Side) -> Tilt { @tilts[Int(side)] }

pub type Scope = product | family

// The rule behind a verdict.
pub data Reason { scope: Scope, rule: Rule }

pub type Verdict = preferred(Reason) | allowed | refused(Reason)

// A zone that only touches the family's doesn't override it, even on the face that they share.
fn overrides(product_rule: Rule, family_rule: Rule, point: Point) -> Bool {
  product_rule.effect.has_same_subject(family_rule.effect)
    and product_rule.zone.contains(point)
    and product_rule.zone.overlaps(family_rule.zone)
}

// Finds the first rule that's in force at the point and passes the test, trying the product's
// first.
fn Rulebook.find(self, point: Point, test: fn(Rule) -> Bool) -> Reason? {
  for rule in @product.rules {
    if rule.zone.contains(point) and test(rule) { return Reason { scope: :product, rule } }
  }

  for rule in @family.rules {
    if rule.zone.contains(point)
        and test(rule)
        and not @product.rules.any(own => overrides(own, rule, point)) {
      return Reason { scope: :family, rule }
    }
  }

  none
}

fn refuses(rule: Rule, grasp: Grasp) -> Bool {
  match rule.effect {
    :forbid => true
    :prefer => false
    :max_tilt(limit) => grasp.tilt_from(limit.side) > limit.largest
  }
}

// The point is in one of the product's forbidden zones, or in a part of one of the family's that
// the product doesn't prefer.
pub spec fn is_forbidden(rules: ItemRules, point: Point) -> Bool {
  (any rule in rules.product { rule.effect is :forbid and rule.zone.contains(point) })
    or any rule in rules.family {
      rule.effect is :forbid and rule.zone.contains(point) and not any own in rules.product {
        own.effect is :prefer and own.zone.contains(point) and own.zone.overlaps(rule.zone)
      }
    }
}

spec fn trespasses(grasp: Grasp, rule: Rule) -> Bool {
  rule.effect is :forbid and rule.zone.contains(grasp.contact)
}

spec fn exceeds(grasp: Grasp, rule: Rule) -> Bool {
  rule.effect is :max_tilt(limit)
    and rule.zone.contains(grasp.contact)
    and grasp.tilts[Int(limit.side)] > limit.largest
}

// The rule would refuse the grasp, if nothing overrode it.
pub spec fn breaks(grasp: Grasp, rule: Rule) -> Bool {
  trespasses(grasp, rule) or exceeds(grasp, rule)
}

// The grasp exceeds the product's limit, or the family's where the product sets none.
pub spec fn is_too_tilted(rules: ItemRules, grasp: Grasp) -> Bool {
  (any rule in rules.product { exceeds(grasp, rule) }) or any rule in rules.family {
    exceeds(grasp, rule) and not any own in rules.product {
      own.effect is :max_tilt(_)
        and own.zone.contains(grasp.contact)
        and own.zone.overlaps(rule.zone)
    }
  }
}

pub spec fn is_in_preferred_area(rules: ItemRules, point: Point) -> Bool {
  (any rule in rules.product { rule.effect is :prefer and rule.zone.contains(point) })
    or any rule in rules.family { rule.effect is :prefer and rule.zone.contains(point) }
}

// The rule is on the sheet that the reason names, has the point, and isn't overridden there.
spec fn is_in_force(rules: ItemRules, reason: Reason, point: Point) -> Bool {
  reason.rule.zone.contains(point) and match reason.scope {
    :product => rules.product.has(reason.rule)
    :family => rules.family.has(reason.rule) and not any own in rules.product {
      (own.effect is :max_tilt(_)) == (reason.rule.effect is :max_tilt(_))
        and own.zone.contains(point)
        and own.zone.overlaps(reason.rule.zone)
    }
  }
}

// A refusal cites a rule in force that the grasp breaks, and a preference one that prefers it.
pub spec fn cites_its_cause(verdict: Verdict, rules: ItemRules, grasp: Grasp) -> Bool {
  match verdict {
    :refused(reason) => is_in_force(rules, reason, grasp.contact)
      and (reason.rule.effect is :forbid or exceeds(grasp, reason.rule))
    :preferred(reason) =>
      is_in_force(rules, reason, grasp.contact) and reason.rule.effect is :prefer
    :allowed => true
  }
}

pub fn Rulebook.judge(self, grasp: Grasp) -> Verdict {
  claim cites_its_cause(result, @rules(), grasp)
  claim (result is :refused(_))
    == (is_forbidden(@rules(), grasp.contact) or is_too_tilted(@rules(), grasp))
  claim if result is not :refused(_) {
    (result is :preferred(_)) == is_in_preferred_area(@rules(), grasp.contact)
  }

  if @find(grasp.contact, rule => refuses(rule, grasp)) is some(reason) { return :refused(reason) }
  if @find(grasp.contact, rule => rule.effect is :prefer) is some(reason) {
    return :preferred(reason)
  }

  :allowed
}

// Finds the family's first forbidden zone that the grasp is in, whether or not it's overridden.
pub fn Rulebook.broken_family_zone(self, grasp: Grasp) -> Rule? {
  claim result == @family.rules.first_where(rule => trespasses(grasp, rule))

  @family.rules.first_where(rule => rule.effect is :forbid and rule.zone.contains(grasp.contact))
}

// Finds the family's first tilt limit that the grasp is over, whether or not it's overridden.
pub fn Rulebook.broken_family_limit(self, grasp: Grasp) -> Rule? {
  claim result == @family.rules.first_where(rule => exceeds(grasp, rule))

  @family.rules.first_where(rule => {
    rule.effect is :max_tilt(_) and rule.zone.contains(grasp.contact) and refuses(rule, grasp)
  })
}
