// A rule sheet as the operator writes it, with one rule on each line.
import ./catalog { Product }
import ./extents { Bounds, End, Extent, Length, Percent, Range }
import ./fitting { FittedSheet, WrittenRule }
import ./rule_printing
import ./sheets { Conflict, Degrees, Effect, Rule, Side, Tilt, TiltLimit }
import ./zones { Millimeters, Span, Zone }

pub data Complaint { line: Size, message: Text }

// The complaints are in order, with at most one for each line.
pub data Refused { complaints: List<Complaint> }

data Mistake { message: Text }

spec fn is_offset(text: Str, offset: Length) -> Bool {
  if text.is_empty() {
    offset == 0
  } else {
    (text.starts_with("+") or text.starts_with("-")) and Millimeters.read(text) == offset
  }
}

spec fn is_end_written_as(end: End, word: Str) -> Bool {
  match end {
    :fixed(at) => Millimeters.read(word) == at
    :measured(percent, offset) => (percent == 0
        and word.strip_prefix("min") is some(rest)
        and is_offset(rest, offset))
      or (percent == 100 and word.strip_prefix("max") is some(rest) and is_offset(rest, offset))
      or (word.cut('%') is (digits, some(rest))
        and digits.parse_digits(10) == percent
        and is_offset(rest, offset))
  }
}

spec fn is_written_as(range: Range, word: Str) -> Bool {
  word.size <= Size.max_items() and word.cut_text("..") is (from, some(to)) and match range {
    :fixed(span) => Millimeters.read(from) == span.low and Millimeters.read(to) == span.high
    :measured(low, high, _) => is_end_written_as(low, from)
      and is_end_written_as(high, to)
      and (low is :measured(_, _) or high is :measured(_, _))
  }
}

// The range is the one that follows the axis's name, or the whole axis if it isn't named.
spec fn is_axis_in(words: [Str], axis: Str, range: Range) -> Bool {
  (words.has(axis) or range == :fixed(zones.whole_axis)) and every at, word in words {
    if word == axis { at + 1 < words.size and is_written_as(range, words[at + 1]) }
  }
}

spec fn are_bounds_in(words: [Str], bounds: Bounds) -> Bool {
  is_axis_in(words, "x", bounds.x)
    and is_axis_in(words, "y", bounds.y)
    and is_axis_in(words, "z", bounds.z)
}

// Reads the `min`, `max` or `50%` that a word starts with, and returns the rest too.
fn parse_percent(word: Str) -> (Percent, Str)? {
  if word.strip_prefix("min") is some(rest) { return (0, rest) }
  if word.strip_prefix("max") is some(rest) { return (100, rest) }
  (digits, rest) = word.cut('%')
  (try Percent.of(try digits.parse_digits(10)), try rest)
}

// Reads an end such as `35.5`, `max` or `50%-20`.
fn parse_end(word: Str) -> End? {
  claim if result is some(end) { is_end_written_as(end, word) }

  if Millimeters.read(word) is some(at) { return :fixed(at) }
  (percent, offset) = try parse_percent(word)
  if offset.is_empty() { return :measured(percent, 0) }
  if not offset.starts_with("+") and not offset.starts_with("-") { return none }
  :measured(percent, try Length.of(try Millimeters.read(offset)))
}

// Reads a range such as `-20..35.5` or `-5..max+5`.
fn parse_range(word: Str) -> Range {
  claim if succeeds { is_written_as(result, word) }

  (start, rest) = word.cut_text("..")

  // With three dots, `0...5` would be read as ending at half a millimeter.
  if not word.contains("...")
      and parse_end(start) is some(from)
      and parse_end(rest else "") is some(to) {
    (:fixed(low), :fixed(high)) = (from, to) else return :measured(from, to, word)
    if low < high { return :fixed(Span { low, high }) }
    fail Mistake { message: "the range {word} has to go from a lower number to a higher one" }
  }

  var message = "{word} isn't a range of millimeters like -20..35.5, with up to 3 decimals"
  if word.contains("min") or word.contains("max") or word.contains("%") {
    message += "; an end may also be min, max or 0% to 100%, plus or minus up to 100000, as in max-10"
  }

  fail Mistake { message }
}

// Reads words such as `x 0..10 z 5..8`.
fn parse_bounds(words: [Str]) -> Bounds {
  claim if succeeds { are_bounds_in(words, result) }

  var bounds = Bounds {}, seen = List<Str>()
  for at in 0..words.size by 2 {
    // The bounds are what the words so far say, and no range among them can pass for an axis's
    // name.
    invariant at <= words.size and are_bounds_in(words[..at], bounds)
    invariant every word in words[..at] { seen.has(word) or word.size > 1 }

    axis = words[at]
    if axis is not ("x" | "y" | "z") {
      fail Mistake { message: "expected x, y or z, but found {axis}" }
    }

    if seen.has(axis) { fail Mistake { message: "{axis} is given twice" } }
    seen.push(axis)

    range = parse_range(words.get(at + 1)
      else fail Mistake { message: "{axis} needs a range like -20..35.5" })
    match axis {
      "x" => bounds.x = range
      "y" => bounds.y = range
      else => bounds.z = range
    }
  }

  bounds
}

fn parse_tilt(word: Str) -> Tilt? { Tilt.of(try Degrees.read(word)) }

// Reads words such as `15 from -x`, and returns how many of them it used.
fn parse_tilt_limit(words: [Str]) -> (TiltLimit, Size) {
  largest = parse_tilt(words.first() else "")
    else fail Mistake { message: "max-tilt needs 0 to 180 degrees, with up to 2 decimals" }
  if words.get(1) != "from" { return (TiltLimit { largest }, 1) }

  side = Side.all.first_where(side => words.get(2) == side.label)
    else fail Mistake { message: "from needs one of +x, -x, +y, -y, +z and -z" }
  (TiltLimit { largest, side }, 3)
}

// Some editors show these as line breaks, so a comment that ran on past one could hide a rule.
const stray_breaks: List<Text> = ["\r", "\u{85}", "\u{2028}", "\u{2029}"]

pub fn find_stray_break(line: Str) -> Int? {
  stray_breaks.filter_map(stray => line.bytes.find_bytes(stray)).min()
}

spec fn words_of(line: Str) -> List<Str> { line.cut('#').0.words().list() }

spec fn spells(words: [Str], rule: WrittenRule) -> Bool {
  match rule.effect {
    :forbid => words.first() == "forbid" and are_bounds_in(words[1..], rule.bounds)
    :prefer => words.first() == "prefer" and are_bounds_in(words[1..], rule.bounds)
    :max_tilt(limit) => words.size >= 2
      and words[0] == "max-tilt"
      and Degrees.read(words[1]) == limit.largest
      and if words.get(2) == "from" {
        words.get(3) == limit.side.label and are_bounds_in(words[4..], rule.bounds)
      } else {
        limit.side is :plus_z and are_bounds_in(words[2..], rule.bounds)
      }
  }
}

// Returns none for a line that's blank or only a comment.
fn parse_rule(line: Size, text: Str) -> WrittenRule? {
  claim if succeeds { (result is none) == words_of(text).is_empty() }
  claim if succeeds and result is some(rule) { rule.line == line and spells(words_of(text), rule) }

  if find_stray_break(text.trim_end()) is not none {
    fail Mistake { message: "lines have to end with LF or CR LF" }
  }

  words = text.cut('#').0.words().list()
  match try words.first() {
    "forbid" => WrittenRule { line, effect: :forbid, bounds: parse_bounds(words[1..]) }
    "prefer" => WrittenRule { line, effect: :prefer, bounds: parse_bounds(words[1..]) }
    "max-tilt" => {
      (limit, used) = parse_tilt_limit(words[1..])
      WrittenRule { line, effect: :max_tilt(limit), bounds: parse_bounds(words[1 + used..]) }
    }
    else => fail Mistake { message: "expected forbid, prefer or max-tilt, but found {words[0]}" }
  }
}

fn describe(effect: Effect) -> Text {
  match effect {
    :forbid => "forbids"
    :prefer => "prefers"
    :max_tilt(limit) =>
      "sets max-tilt {rule_printing.degrees_text(limit.largest)} from {limit.side.label} in"
  }
}

fn complain(conflict: Conflict, ending: Str) -> Complaint {
  Complaint {
    line: conflict.rule.line,
    message: "disagrees with line {conflict.other.line}, which {describe(conflict.other.effect)} some of the same region{ending}",
  }
}

// Returns none if the rule can be placed on the product.
fn complain_of_misfit(rule: WrittenRule, product: Product) -> Complaint? {
  claim (result is none) == (rule.on(product.extent) is not none)
  claim if result is some(complaint) { complaint.line == rule.line }

  _ = rule.bounds.on(product.extent) catch misfit {
    return Complaint {
      line: rule.line,
      message: match misfit {
        :no_extent => "product {product.name} has no extent in products.json"
        :flat_or_backward(word, low, high) => "the range {word} comes to {rule_printing.range_text(low, high)} for product {product.name}"
      },
    }
  }

  none
}

// Each line that has any words is among the rules, under its own number, and nothing else is.
pub spec fn are_rules_of(lines: [Str], rules: [WrittenRule]) -> Bool {
  (every index, line in lines {
    words_of(line).is_empty() or any rule in rules { rule.line == index + 1 }
  })
    and every rule in rules {
      1 <= rule.line <= lines.size and spells(words_of(lines[rule.line - 1]), rule)
    }
}

spec fn is_unreadable(lines: [Str], number: Size) -> Bool {
  1 <= number <= lines.size and parse_rule(number, lines[number - 1]) fails _
}

spec fn is_on_its_line(lines: [Str], rule: WrittenRule) -> Bool {
  1 <= rule.line <= lines.size
    and parse_rule(rule.line, lines[rule.line - 1]) returns some(found)
    and found == rule
}

// The line can't be read, or for some product its rule can't be placed or disagrees with another's.
spec fn is_at_fault(lines: [Str], products: [Product], number: Size) -> Bool {
  is_unreadable(lines, number) or any rule: WrittenRule {
    rule.line == number
      and is_on_its_line(lines, rule)
      and (fitting.misfits(rule, products) or any other: WrittenRule {
        is_on_its_line(lines, other) and fitting.clash(rule, other, products)
      })
  }
}

spec fn mentions(complaints: [Complaint], number: Size) -> Bool {
  any complaint in complaints { complaint.line == number }
}

// Returns the rules, and a complaint for each line that can't be read.
fn parse_lines(lines: [Str]) -> (List<WrittenRule>, List<Complaint>) {
  claim if result.1.is_empty() { are_rules_of(lines, result.0) }
  claim every rule: WrittenRule { result.0.has(rule) == is_on_its_line(lines, rule) }
  claim every number: Size { mentions(result.1, number) == is_unreadable(lines, number) }

  var rules = List<WrittenRule>(), mistakes = List<Complaint>()
  for index, line in lines {
    invariant if mistakes.is_empty() { are_rules_of(lines[..index], rules) }

    // Each line so far has given its rule, or else a mistake.
    invariant every rule: WrittenRule {
      rules.has(rule) == (rule.line <= index and is_on_its_line(lines, rule))
    }

    invariant every number: Size {
      mentions(mistakes, number) == (number <= index and is_unreadable(lines, number))
    }

    parsed = parse_rule(index + 1, line) catch mistake {
      mistakes.push(Complaint { line: index + 1, message: mistake.message })
      continue
    }

    if parsed is some(rule) { rules.push(rule) }
  }

  (rules, mistakes)
}

// Complains of each rule that disagrees with another on this extent. If either has a measured end,
// the message gets the ending.
fn conflicts_on(rules: [WrittenRule], extent: Extent?, ending: Str) -> List<Complaint> {
  claim every number: Size {
    mentions(result, number) == any rule in rules {
      rule.line == number and any other in rules { fitting.disagree_on(rule, other, extent) }
    }
  }

  conflicts = sheets.conflicts(fitting.placed(rules, extent))
  prove every rule in rules {
    every other in rules {
      if fitting.disagree_on(rule, other, extent) {
        any found in conflicts { found.rule.line == rule.line }
      }
    }
  }

  measured = Set.of(rules.filter(rule => rule.bounds.is_measured()).map(rule => rule.line))
  conflicts.map(conflict => {
    is_measured = measured.has(conflict.rule.line) or measured.has(conflict.other.line)
    complain(conflict, if is_measured { ending } else { "" })
  })
}

fn misfits_on(rules: [WrittenRule], product: Product) -> List<Complaint> {
  claim every number: Size {
    mentions(result, number)
      == any rule in rules { rule.line == number and rule.on(product.extent) is none }
  }

  rules.filter_map(rule => complain_of_misfit(rule, product))
}

// A line keeps the first complaint that it gets.
fn add_new(edit complaints: List<Complaint>, more: [Complaint]) {
  claim every number: Size {
    mentions(complaints, number) == (mentions(old complaints, number) or mentions(more, number))
  }

  for complaint in more {
    if not complaints.any(earlier => earlier.line == complaint.line) { complaints.push(complaint) }
  }
}

spec fn fails_on(rules: [WrittenRule], extent: Extent?, number: Size) -> Bool {
  any rule in rules {
    rule.line == number
      and (rule.on(extent) is none
        or any other in rules { fitting.disagree_on(rule, other, extent) })
  }
}

// Complains of each line that fails for any of the products, about the first of them.
fn first_failures(rules: [WrittenRule], products: [Product]) -> List<Complaint> {
  claim every number: Size {
    mentions(result, number) == any product in products { fails_on(rules, product.extent, number) }
  }

  var complaints = List<Complaint>()
  for product in products {
    add_new(edit complaints, misfits_on(rules, product))
    add_new(edit complaints, conflicts_on(rules, product.extent, " for product {product.name}"))
  }

  complaints
}

// Adds a complaint for each rule that's at fault, about the first product by name for which it is,
// and puts them all in order.
fn with_faults(
  take complaints: List<Complaint>,
  rules: [WrittenRule],
  products: [Product],
) -> List<Complaint> {
  claim every number: Size {
    mentions(result, number)
      == (mentions(old complaints, number) or any rule in rules {
        rule.line == number and fitting.is_at_fault(rule, rules, products)
      })
  }

  if fitting.has_measured_end(rules) {
    by_name = products.sorted_by(product => product.name[..])
    add_new(edit complaints, first_failures(rules, by_name))
  }

  // Rules with no measured end disagree whatever the products are, and even if there are none.
  add_new(edit complaints, conflicts_on(rules, none, ""))
  complaints.sort_by(complaint => complaint.line)
  complaints
}

// Reads a sheet for the products that it covers, and fails with every line that's at fault.
pub fn parse(text: Str, products: [Product]) -> FittedSheet {
  claim if succeeds { are_rules_of(text.lines(), result.written) }
  claim if succeeds {
    every product in products { result.fits(product.extent) }
  }

  // A sheet is refused just when a line is at fault, and the complaints are about just those lines.
  claim fails == any number: Size { is_at_fault(text.lines(), products, number) }
  claim if fails Refused(refused) {
    every number: Size {
      mentions(refused.complaints, number) == is_at_fault(text.lines(), products, number)
    }
  }

  (rules, mistakes) = parse_lines(text.lines())
  if mistakes.is_empty() and FittedSheet.of(rules, products) is some(sheet) { return sheet }

  // Either a mistake or a rule names a line that's at fault.
  prove if mistakes.first() is some(first) {
    mentions(mistakes, first.line) and is_at_fault(text.lines(), products, first.line)
  }

  prove every rule in rules {
    if fitting.is_at_fault(rule, rules, products) {
      is_on_its_line(text.lines(), rule) and is_at_fault(text.lines(), products, rule.line)
    }
  }

  fail Refused { complaints: with_faults(mistakes, rules, products) }
}

// Returns no complaints if the sheet is accepted.
pub fn complaints_about(text: Str, products: [Product]) -> List<Complaint> {
  _ = parse(text, products) catch refused { return refused.complaints }
  []
}
