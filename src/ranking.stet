// Ranks a scene's candidates. Nothing here uses a port, so a ranking depends only on the scene, the
// catalog and the rules.
import ./catalog { Catalog, Owner }
import ./extents { Extent }
import ./fitting { FittedSheet }
import ./scenes { Candidate }
import ./sheets { Rule, Sheet }
import ./verdicts { ItemRules, Rulebook, Verdict }

// All of a cell's rules. An owner that isn't in `sheets` has none.
pub data Policy { products: Catalog, sheets: Map<Owner, FittedSheet> = Map() }

const no_rules = Sheet.empty()

// The rules that were written for this owner, as they're placed for the product.
pub spec fn Policy.rules_of(self, owner: Owner, product: Str) -> [Rule] {
  if @sheets.get(owner) is some(sheet) { sheet.rules_on(@products.extent_of(product)) } else { [] }
}

// The rules that the claims judge an item by. The code finds them for itself, in `rulebook`.
pub spec fn Policy.rules_for(self, product: Str) -> ItemRules {
  ItemRules {
    product: @rules_of(Owner { scope: :product, name: product }, product),
    family: match @products.families.get(product) {
      some(some(name)) => @rules_of(Owner { scope: :family, name }, product)
      else => []
    },
  }
}

// Every sheet that covers the product has been placed for it.
pub spec fn Policy.is_fitted_to(self, product: Str) -> Bool {
  every owner, sheet in @sheets {
    if @products.is_owner_of(owner, product) { sheet.fits(@products.extent_of(product)) }
  }
}

// The owner's sheet as it was placed on this extent, which is empty if the owner has none.
fn Policy.sheet_of(self, owner: Owner, extent: Extent?) -> read Sheet {
  from self

  if @sheets.get(owner) is some(sheet) { sheet.on(extent) } else { no_rules }
}

pub fn Policy.rulebook(self, product: Str) -> Rulebook {
  // An item gets all of its product's rules and its family's, on its own extent, and no others.
  claim result.rules() == @rules_for(product)

  extent = @products.extent_of(product)
  Rulebook {
    product: @sheet_of(Owner { scope: :product, name: product }, extent),
    family: if @products.family_of(product) is some(owner) {
      @sheet_of(owner, extent)
    } else {
      no_rules
    },
  }
}

// The product is in this family, which has no sheet.
spec fn Policy.misses_sheet(self, product: Str, family: Str) -> Bool {
  owner = Owner { scope: :family, name: family }
  @products.is_owner_of(owner, product) and not @sheets.has(owner)
}

// Maps each of these products' families that has no sheet to the first of them by name that's in
// it.
pub fn Policy.families_without_sheets(self, products: Set<Text>) -> Map<Text, Text> {
  claim every product in products {
    every family: Text {
      if @misses_sheet(product, family) { result.get(family) is some(first) and first <= product }
    }
  }

  claim every family, first in result { products.has(first) and @misses_sheet(first, family) }

  var found = Map<Text, Text>()
  for product in products {
    family = @products.family_of(product) else continue
    if @sheets.has(family) { continue }
    if found.get(family.name) is some(first) and first <= product { continue }
    found[family.name] = product
  }

  found
}

pub fn Policy.judge(self, candidate: Candidate) -> Verdict {
  claim (result is not :refused(_)) == is_safe(candidate, self)
  claim if result is not :refused(_) { (result is :preferred(_)) == is_preferred(candidate, self) }
  claim verdicts.cites_its_cause(result, @rules_for(candidate.product), candidate.grasp)

  @rulebook(candidate.product).judge(candidate.grasp)
}

// A candidate, by its index in the scene, and what the rules say about it.
pub data Entry { index: Size, verdict: Verdict }

pub fn Entry.is_usable(self) -> Bool {
  claim result == (@verdict is :preferred(_) | :allowed)

  @verdict is not :refused(_)
}

pub spec fn Entry.is_explained(self, candidates: [Candidate], policy: Policy) -> Bool {
  candidates.get(@index) is some(candidate)
    and verdicts.cites_its_cause(@verdict, policy.rules_for(candidate.product), candidate.grasp)
}

table tier(verdict: Verdict) -> Int {
  :preferred(_) => 0
  :allowed      => 1
  :refused(_)   => 2
}

// Lists the preferred grasps, the other usable ones, and then the refused ones. Each group is in
// order of the planner's score, and ties stay in the order that they were recorded.
pub fn rank(candidates: [Candidate], policy: Policy) -> List<Entry> {
  // No usable grasp is in a forbidden zone or tilts too far, and no other grasp is refused.
  claim every entry in result {
    entry.index < candidates.size and entry.is_usable() == is_safe(candidates[entry.index], policy)
  }

  // The robot is never offered a grasp in a zone that was forbidden for its item.
  claim every entry in result {
    if entry.is_usable() { not does_harm(candidates[entry.index], policy) }
  }

  // Nor is it offered one that tilts more than was allowed there.
  claim every entry in result {
    if entry.is_usable() { not leans_too_far(candidates[entry.index], policy) }
  }

  // The rule that's cited is one of the item's, is in force at the contact, and is the cause.
  claim every entry in result { entry.is_explained(candidates, policy) }

  // Each candidate appears exactly once.
  claim is_permutation(result.map(entry => Int(entry.index)), range_list(0, candidates.size))

  claim every entry in result {
    if entry.is_usable() {
      (entry.verdict is :preferred(_)) == is_preferred(candidates[entry.index], policy)
    }
  }

  // Of any two candidates, only one may come first, so there's just one such ranking.
  claim every j in 0..result.size {
    every i in 0..j { precedes(result[i], result[j], candidates) }
  }

  var entries = List.filled_by(candidates.size, index => Entry {
    index,
    verdict: policy.judge(candidates[index]),
  })

  entries.sort_by(entry => (tier(entry.verdict), -candidates[entry.index].score))
  entries
}

spec fn is_safe(candidate: Candidate, policy: Policy) -> Bool {
  rules = policy.rules_for(candidate.product)
  not verdicts.is_forbidden(rules, candidate.grasp.contact)
    and not verdicts.is_too_tilted(rules, candidate.grasp)
}

// The grasp touches a zone that someone forbade for its item, on any sheet in the cell. The one
// excuse is that the zone is a family's, and that the product's own sheet prefers that very point.
spec fn does_harm(candidate: Candidate, policy: Policy) -> Bool {
  point = candidate.grasp.contact
  own = policy.rules_of(Owner { scope: :product, name: candidate.product }, candidate.product)
  extent = policy.products.extent_of(candidate.product)
  any owner, sheet in policy.sheets {
    policy.products.is_owner_of(owner, candidate.product)
      and (any rule in sheet.rules_on(extent) {
        rule.effect is :forbid and rule.zone.contains(point)
      })
      and not (owner.scope is :family
        and any rule in own { rule.effect is :prefer and rule.zone.contains(point) })
  }
}

// The grasp is over a tilt limit that someone set for its item, on any sheet in the cell. The one
// excuse is that the limit is a family's, and that the product's own sheet sets one at that point.
spec fn leans_too_far(candidate: Candidate, policy: Policy) -> Bool {
  point = candidate.grasp.contact
  own = policy.rules_of(Owner { scope: :product, name: candidate.product }, candidate.product)
  extent = policy.products.extent_of(candidate.product)
  any owner, sheet in policy.sheets {
    policy.products.is_owner_of(owner, candidate.product)
      and (any rule in sheet.rules_on(extent) {
        rule.effect is :max_tilt(limit)
          and rule.zone.contains(point)
          and candidate.grasp.tilts[Int(limit.side)] > limit.largest
      })
      and not (owner.scope is :family
        and any rule in own { rule.effect is :max_tilt(_) and rule.zone.contains(point) })
  }
}

spec fn is_preferred(candidate: Candidate, policy: Policy) -> Bool {
  verdicts.is_in_preferred_area(policy.rules_for(candidate.product), candidate.grasp.contact)
}

spec fn precedes(first: Entry, second: Entry, candidates: [Candidate]) -> Bool {
  match (first.verdict, second.verdict) {
    (:preferred(_), :allowed | :refused(_)) | (:allowed, :refused(_)) => true
    (:allowed | :refused(_), :preferred(_)) | (:refused(_), :allowed) => false
    else => first.index < candidates.size
      and second.index < candidates.size
      and (candidates[first.index].score > candidates[second.index].score
        or (candidates[first.index].score == candidates[second.index].score
          and first.index < second.index))
  }
}

// A scene's ranking, with the rules that it cites, depends on nothing but its own items' rules. So
// it's the same whatever order the sheets were read in, and whatever happens to other products.
pub proof fn same_rules_give_same_ranking(candidates: [Candidate], first: Policy, second: Policy) {
  require every candidate in candidates {
    first.rules_for(candidate.product) == second.rules_for(candidate.product)
  }

  claim if rank(candidates, first) returns ranked and rank(candidates, second) returns again {
    ranked == again
  }

  prove every candidate in candidates {
    if first.judge(candidate) returns verdict and second.judge(candidate) returns other {
      verdict == other
    }
  }
}

// Returns none if no grasp is usable.
pub fn top_choice(ranked: [Entry]) -> Entry? {
  claim if result is some(top) { top.is_usable() and ranked.has(top) }
  claim (result is none) == ranked.all(entry => not entry.is_usable())
  claim if ranked.first() is some(first) and first.is_usable() { result == first }

  ranked.first_where(entry => entry.is_usable())
}
