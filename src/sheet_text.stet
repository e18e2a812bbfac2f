// A rule sheet as the operator writes it, with one rule on each line.
import ./catalog { Product }
import ./extents { Bounds, End, Extent, Length, Percent, Range }
import ./fitting { FittedSheet, WrittenRule }
import ./rule_parsing { parse_rule, spells, words_of }
import ./rule_printing { degrees_text, range_text }
import ./sheets { Conflict, Degrees, Effect, Rule, Side, Tilt, TiltLimit }
import ./zones { Millimeters, Span, Zone }

pub data Complaint { line: Size, message: Text }

// The complaints are in order, with at most one for each line.
pub data Refused { complaints: List<Complaint> }

fn describe(effect: Effect) -> Text {
  match effect {
    :forbid => "forbids"
    :prefer => "prefers"
    :max_tilt(limit) => "sets max-tilt {degrees_text(limit.largest)} from {limit.side.label} in"
  }
}

fn complain(conflict: Conflict, ending: Str) -> Complaint {
  Complaint {
    line: conflict.rule.line,
    message: "disagrees with line {conflict.other.line}, which {describe(conflict.other.effect)} some of the same region{ending}",
  }
}

// Returns none if the rule can be placed on the product.
fn complain_of_misfit(rule: WrittenRule, product: Product) -> Complaint? {
  claim (result is none) == (rule.on(product.extent) is not none)
  claim if result is some(complaint) { complaint.line == rule.line }

  _ = rule.bounds.on(product.extent) catch misfit {
    return Complaint {
      line: rule.line,
      message: match misfit {
        :no_extent => "product {product.name} has no extent in products.json"
        :flat_or_backward(word, low, high) =>
          "the range {word} comes to {range_text(low, high)} for product {product.name}"
      },
    }
  }

  none
}

// Each line that has any words is among the rules, under its own number, and nothing else is.
pub spec fn are_rules_of(lines: [Str], rules: [WrittenRule]) -> Bool {
  (every index, line in lines {
    words_of(line).is_empty() or any rule in rules { rule.line == index + 1 }
  })
    and every rule in rules {
      1 <= rule.line <= lines.size and spells(words_of(lines[rule.line - 1]), rule)
    }
}

spec fn is_unreadable(lines: [Str], number: Size) -> Bool {
  1 <= number <= lines.size and parse_rule(number, lines[number - 1]) fails _
}

spec fn is_on_its_line(lines: [Str], rule: WrittenRule) -> Bool {
  1 <= rule.line <= lines.size
    and parse_rule(rule.line, lines[rule.line - 1]) returns some(found)
    and found == rule
}

// The line can't be read, or for some product its rule can't be placed or disagrees with another's.
spec fn is_at_fault(lines: [Str], products: [Product], number: Size) -> Bool {
  is_unreadable(lines, number) or any rule: WrittenRule {
    rule.line == number
      and is_on_its_line(lines, rule)
      and (fitting.misfits(rule, products) or any other: WrittenRule {
        is_on_its_line(lines, other) and fitting.clash(rule, other, products)
      })
  }
}

spec fn mentions(complaints: [Complaint], number: Size) -> Bool {
  any complaint in complaints { complaint.line == number }
}

// Returns the rules, and a complaint for each line that can't be read.
fn parse_lines(lines: [Str]) -> (List<WrittenRule>, List<Complaint>) {
  claim if result.1.is_empty() { are_rules_of(lines, result.0) }
  claim every rule: WrittenRule { result.0.has(rule) == is_on_its_line(lines, rule) }
  claim every number: Size { mentions(result.1, number) == is_unreadable(lines, number) }

  var rules = List<WrittenRule>(), mistakes = List<Complaint>()
  for index, line in lines {
    invariant if mistakes.is_empty() { are_rules_of(lines[..index], rules) }

    // Each line so far has given its rule, or else a mistake.
    invariant every rule: WrittenRule {
      rules.has(rule) == (rule.line <= index and is_on_its_line(lines, rule))
    }

    invariant every number: Size {
      mentions(mistakes, number) == (number <= index and is_unreadable(lines, number))
    }

    parsed = parse_rule(index + 1, line) catch mistake {
      mistakes.push(Complaint { line: index + 1, message: mistake.message })
      continue
    }

    if parsed is some(rule) { rules.push(rule) }
  }

  (rules, mistakes)
}

// Complains of each rule that disagrees with another on this extent. If either has a measured end,
// the message gets the ending.
fn conflicts_on(rules: [WrittenRule], extent: Extent?, ending: Str) -> List<Complaint> {
  claim every number: Size {
    mentions(result, number) == any rule in rules {
      rule.line == number and any other in rules { fitting.disagree_on(rule, other, extent) }
    }
  }

  conflicts = sheets.conflicts(fitting.placed(rules, extent))
  prove every rule in rules {
    every other in rules {
      if fitting.disagree_on(rule, other, extent) {
        any found in conflicts { found.rule.line == rule.line }
      }
    }
  }

  measured = Set.of(rules.filter(rule => rule.bounds.is_measured()).map(rule => rule.line))
  conflicts.map(conflict => {
    is_measured = measured.has(conflict.rule.line) or measured.has(conflict.other.line)
    complain(conflict, if is_measured { ending } else { "" })
  })
}

fn misfits_on(rules: [WrittenRule], product: Product) -> List<Complaint> {
  claim every number: Size {
    mentions(result, number)
      == any rule in rules { rule.line == number and rule.on(product.extent) is none }
  }

  rules.filter_map(rule => complain_of_misfit(rule, product))
}

// A line keeps the first complaint that it gets.
fn add_new(edit complaints: List<Complaint>, more: [Complaint]) {
  claim every number: Size {
    mentions(complaints, number) == (mentions(old complaints, number) or mentions(more, number))
  }

  for complaint in more {
    if not complaints.any(earlier => earlier.line == complaint.line) { complaints.push(complaint) }
  }
}

spec fn fails_on(rules: [WrittenRule], extent: Extent?, number: Size) -> Bool {
  any rule in rules {
    rule.line == number
      and (rule.on(extent) is none
        or any other in rules { fitting.disagree_on(rule, other, extent) })
  }
}

// Complains of each line that fails for any of the products, about the first of them.
fn first_failures(rules: [WrittenRule], products: [Product]) -> List<Complaint> {
  claim every number: Size {
    mentions(result, number) == any product in products { fails_on(rules, product.extent, number) }
  }

  var complaints = List<Complaint>()
  for product in products {
    add_new(edit complaints, misfits_on(rules, product))
    add_new(edit complaints, conflicts_on(rules, product.extent, " for product {product.name}"))
  }

  complaints
}

// Adds a complaint for each rule that's at fault, about the first product by name for which it is,
// and puts them all in order.
fn with_faults(
  take complaints: List<Complaint>,
  rules: [WrittenRule],
  products: [Product],
) -> List<Complaint> {
  claim every number: Size {
    mentions(result, number)
      == (mentions(old complaints, number) or any rule in rules {
        rule.line == number and fitting.is_at_fault(rule, rules, products)
      })
  }

  if fitting.has_measured_end(rules) {
    by_name = products.sorted_by(product => product.name[..])
    add_new(edit complaints, first_failures(rules, by_name))
  }

  // Rules with no measured end disagree whatever the products are, and even if there are none.
  add_new(edit complaints, conflicts_on(rules, none, ""))
  complaints.sort_by(complaint => complaint.line)
  complaints
}

// Reads a sheet for the products that it covers, and fails with every line that's at fault.
pub fn parse(text: Str, products: [Product]) -> FittedSheet {
  claim if succeeds { are_rules_of(text.lines(), result.written) }
  claim if succeeds {
    every product in products { result.fits(product.extent) }
  }

  // A sheet is refused just when a line is at fault, and the complaints are about just those lines.
  claim fails == any number: Size { is_at_fault(text.lines(), products, number) }
  claim if fails Refused(refused) {
    every number: Size {
      mentions(refused.complaints, number) == is_at_fault(text.lines(), products, number)
    }
  }

  (rules, mistakes) = parse_lines(text.lines())
  if mistakes.is_empty() and FittedSheet.of(rules, products) is some(sheet) { return sheet }

  // Either a mistake or a rule names a line that's at fault.
  prove if mistakes.first() is some(first) {
    mentions(mistakes, first.line) and is_at_fault(text.lines(), products, first.line)
  }

  prove every rule in rules {
    if fitting.is_at_fault(rule, rules, products) {
      is_on_its_line(text.lines(), rule) and is_at_fault(text.lines(), products, rule.line)
    }
  }

  fail Refused { complaints: with_faults(mistakes, rules, products) }
}

// Returns no complaints if the sheet is accepted.
pub fn complaints_about(text: Str, products: [Product]) -> List<Complaint> {
  _ = parse(text, products) catch refused { return refused.complaints }
  []
}
