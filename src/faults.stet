// Finds the rules that can't be placed on a product or that disagree, and words the complaints.
import ./catalog { Product }
import ./extents { Extent }
import ./fitting { WrittenRule }
import ./rule_printing { degrees_text, range_text }
import ./sheets { Conflict, Effect }

pub data Complaint { line: Size, message: Text }

pub spec fn mentions(complaints: [Complaint], number: Size) -> Bool {
  any complaint in complaints { complaint.line == number }
}

fn describe(effect: Effect) -> Text {
  match effect {
    :forbid => "forbids"
    :prefer => "prefers"
    :max_tilt(limit) => "sets max-tilt {degrees_text(limit.largest)} from {limit.side.label} in"
  }
}

fn complain(conflict: Conflict, ending: Str) -> Complaint {
  Complaint {
    line: conflict.rule.line,
    message: "disagrees with line {conflict.other.line}, which {describe(conflict.other.effect)} some of the same region{ending}",
  }
}

// Returns none if the rule can be placed on the product.
fn complain_of_misfit(rule: WrittenRule, product: Product) -> Complaint? {
  claim (result is none) == (rule.on(product.extent) is not none)
  claim if result is some(complaint) { complaint.line == rule.line }

  _ = rule.bounds.on(product.extent) catch misfit {
    return Complaint {
      line: rule.line,
      message: match misfit {
        :no_extent => "product {product.name} has no extent in products.json"
        :flat_or_backward(word, low, high) =>
          "the range {word} comes to {range_text(low, high)} for product {product.name}"
      },
    }
  }

  none
}

// Complains of each rule that disagrees with another on this extent. If either has a measured end,
// the message gets the ending.
fn conflicts_on(rules: [WrittenRule], extent: Extent?, ending: Str) -> List<Complaint> {
  claim every number: Size {
    mentions(result, number) == any rule in rules {
      rule.line == number and any other in rules { fitting.disagree_on(rule, other, extent) }
    }
  }

  conflicts = sheets.conflicts(fitting.placed(rules, extent))
  prove every rule in rules {
    every other in rules {
      if fitting.disagree_on(rule, other, extent) {
        any found in conflicts { found.rule.line == rule.line }
      }
    }
  }

  measured = Set.of(rules.filter(rule => rule.bounds.is_measured()).map(rule => rule.line))
  conflicts.map(conflict => {
    is_measured = measured.has(conflict.rule.line) or measured.has(conflict.other.line)
    complain(conflict, if is_measured { ending } else { "" })
  })
}

fn misfits_on(rules: [WrittenRule], product: Product) -> List<Complaint> {
  claim every number: Size {
    mentions(result, number)
      == any rule in rules { rule.line == number and rule.on(product.extent) is none }
  }

  rules.filter_map(rule => complain_of_misfit(rule, product))
}

// A line keeps the first complaint that it gets.
fn add_new(edit complaints: List<Complaint>, more: [Complaint]) {
  claim every number: Size {
    mentions(complaints, number) == (mentions(old complaints, number) or mentions(more, number))
  }

  for complaint in more {
    if not complaints.any(earlier => earlier.line == complaint.line) { complaints.push(complaint) }
  }
}

spec fn fails_on(rules: [WrittenRule], extent: Extent?, number: Size) -> Bool {
  any rule in rules {
    rule.line == number
      and (rule.on(extent) is none
        or any other in rules { fitting.disagree_on(rule, other, extent) })
  }
}

// Complains of each line that fails for any of the products, about the first of them.
fn first_failures(rules: [WrittenRule], products: [Product]) -> List<Complaint> {
  claim every number: Size {
    mentions(result, number) == any product in products { fails_on(rules, product.extent, number) }
  }

  var complaints = List<Complaint>()
  for product in products {
    add_new(edit complaints, misfits_on(rules, product))
    add_new(edit complaints, conflicts_on(rules, product.extent, " for product {product.name}"))
  }

  complaints
}

// Adds a complaint for each rule that's at fault, about the first product by name for which it is,
// and puts them all in order.
pub fn with_faults(
  take complaints: List<Complaint>,
  rules: [WrittenRule],
  products: [Product],
) -> List<Complaint> {
  claim every number: Size {
    mentions(result, number)
      == (mentions(old complaints, number) or any rule in rules {
        rule.line == number and fitting.is_at_fault(rule, rules, products)
      })
  }

  if fitting.has_measured_end(rules) {
    by_name = products.sorted_by(product => product.name[..])
    add_new(edit complaints, first_failures(rules, by_name))
  }

  // Rules with no measured end disagree whatever the products are, and even if there are none.
  add_new(edit complaints, conflicts_on(rules, none, ""))
  complaints.sort_by(complaint => complaint.line)
  complaints
}
