// Reads a whole sheet, with one rule on each line, and accepts or refuses it.
import ./catalog { Product }
import ./faults { Complaint, mentions }
import ./fitting { FittedSheet, WrittenRule }
import ./rule_parsing { parse_rule, spells, words_of }

// The complaints are in order, with at most one for each line.
pub data Refused { complaints: List<Complaint> }

// Each line that has any words is among the rules, under its own number, and nothing else is.
pub spec fn are_rules_of(lines: [Str], rules: [WrittenRule]) -> Bool {
  (every index, line in lines {
    words_of(line).is_empty() or any rule in rules { rule.line == index + 1 }
  })
    and every rule in rules {
      1 <= rule.line <= lines.size and spells(words_of(lines[rule.line - 1]), rule)
    }
}

spec fn is_unreadable(lines: [Str], number: Size) -> Bool {
  1 <= number <= lines.size and parse_rule(number, lines[number - 1]) fails _
}

spec fn is_on_its_line(lines: [Str], rule: WrittenRule) -> Bool {
  1 <= rule.line <= lines.size
    and parse_rule(rule.line, lines[rule.line - 1]) returns some(found)
    and found == rule
}

// The line can't be read, or for some product its rule can't be placed or disagrees with another's.
spec fn is_bad_line(lines: [Str], products: [Product], number: Size) -> Bool {
  is_unreadable(lines, number) or any rule: WrittenRule {
    rule.line == number
      and is_on_its_line(lines, rule)
      and (fitting.misfits(rule, products) or any other: WrittenRule {
        is_on_its_line(lines, other) and fitting.clash(rule, other, products)
      })
  }
}

// Returns the rules, and a complaint for each line that can't be read.
fn parse_lines(lines: [Str]) -> (List<WrittenRule>, List<Complaint>) {
  claim if result.1.is_empty() { are_rules_of(lines, result.0) }
  claim every rule: WrittenRule { result.0.has(rule) == is_on_its_line(lines, rule) }
  claim every number: Size { mentions(result.1, number) == is_unreadable(lines, number) }

  var rules = List<WrittenRule>(), mistakes = List<Complaint>()
  for index, line in lines {
    invariant if mistakes.is_empty() { are_rules_of(lines[..index], rules) }

    // Each line so far has given its rule, or else a mistake.
    invariant every rule: WrittenRule {
      rules.has(rule) == (rule.line <= index and is_on_its_line(lines, rule))
    }

    invariant every number: Size {
      mentions(mistakes, number) == (number <= index and is_unreadable(lines, number))
    }

    parsed = parse_rule(index + 1, line) catch mistake {
      mistakes.push(Complaint { line: index + 1, message: mistake.message })
      continue
    }

    if parsed is some(rule) { rules.push(rule) }
  }

  (rules, mistakes)
}

// Reads a sheet for the products that it covers, and fails with a complaint for each bad line.
pub fn parse(text: Str, products: [Product]) -> FittedSheet {
  claim if succeeds { are_rules_of(text.lines(), result.written) }
  claim if succeeds {
    every product in products { result.fits(product.extent) }
  }

  // A sheet is refused just when it has a bad line, and the complaints are about just those lines.
  claim fails == any number: Size { is_bad_line(text.lines(), products, number) }
  claim if fails Refused(refused) {
    every number: Size {
      mentions(refused.complaints, number) == is_bad_line(text.lines(), products, number)
    }
  }

  (rules, mistakes) = parse_lines(text.lines())
  if mistakes.is_empty() and FittedSheet.of(rules, products) is some(sheet) { return sheet }

  // Either a mistake or a rule names a bad line.
  prove if mistakes.first() is some(first) {
    mentions(mistakes, first.line) and is_bad_line(text.lines(), products, first.line)
  }

  prove every rule in rules {
    if fitting.is_at_fault(rule, rules, products) {
      is_on_its_line(text.lines(), rule) and is_bad_line(text.lines(), products, rule.line)
    }
  }

  fail Refused { complaints: faults.with_faults(mistakes, rules, products) }
}

// Returns no complaints if the sheet is accepted.
pub fn complaints_about(text: Str, products: [Product]) -> List<Complaint> {
  _ = parse(text, products) catch refused { return refused.complaints }
  []
}
