// A rule sheet as the operator writes it, with one rule on each line.
import ./sheets { Conflict, Degrees, Effect, Rule, Sheet, Side, Tilt, TiltLimit }
import ./zones { Millimeters, Span, Zone }

pub data Complaint { line: Size, message: Text }

// The complaints are in order, with at most one for each line.
pub data Refused { complaints: List<Complaint> }

data Mistake { message: Text }

spec fn is_written_as(span: Span, word: Str) -> Bool {
  word.cut_text("..") is (from, some(to))
    and Millimeters.read(from) == span.low
    and Millimeters.read(to) == span.high
}

// The span is the range that follows the axis's name, or the whole axis if it isn't named.
spec fn is_axis_in(words: [Str], axis: Str, span: Span) -> Bool {
  (words.has(axis) or span == zones.whole_axis) and every at, word in words {
    if word == axis { at + 1 < words.size and is_written_as(span, words[at + 1]) }
  }
}

spec fn is_zone_in(words: [Str], zone: Zone) -> Bool {
  is_axis_in(words, "x", zone.x)
    and is_axis_in(words, "y", zone.y)
    and is_axis_in(words, "z", zone.z)
}

// Reads a range such as `-20..35.5`.
fn parse_span(word: Str) -> Span {
  claim if succeeds { is_written_as(result, word) }

  (from, to) = word.cut_text("..")

  // With three dots, `0...5` would be read as ending at half a millimeter.
  if not word.contains("...")
      and Millimeters.read(from) is some(low)
      and Millimeters.read(to else "") is some(high) {
    if low < high { return Span { low, high } }
    fail Mistake { message: "the range {word} has to go from a lower number to a higher one" }
  }

  fail Mistake {
    message: "{word} isn't a range of millimeters like -20..35.5, with up to 3 decimals",
  }
}

// Reads words such as `x 0..10 z 5..8`.
fn parse_zone(words: [Str]) -> Zone {
  claim if succeeds { is_zone_in(words, result) }

  var zone = Zone {}, seen = List<Str>()
  for at in 0..words.size by 2 {
    // The zone is what the words so far say, and no range among them can pass for an axis's name.
    invariant at <= words.size and is_zone_in(words[..at], zone)
    invariant every word in words[..at] { seen.has(word) or word.size > 1 }

    axis = words[at]
    if axis is not ("x" | "y" | "z") {
      fail Mistake { message: "expected x, y or z, but found {axis}" }
    }

    if seen.has(axis) { fail Mistake { message: "{axis} is given twice" } }
    seen.push(axis)

    span = parse_span(words.get(at + 1)
      else fail Mistake { message: "{axis} needs a range like -20..35.5" })
    match axis {
      "x" => zone.x = span
      "y" => zone.y = span
      else => zone.z = span
    }
  }

  zone
}

fn parse_tilt(word: Str) -> Tilt? { Tilt.of(try Degrees.read(word)) }

// Reads words such as `15 from -x`, and returns how many of them it used.
fn parse_tilt_limit(words: [Str]) -> (TiltLimit, Size) {
  largest = parse_tilt(words.first() else "")
    else fail Mistake { message: "max-tilt needs 0 to 180 degrees, with up to 2 decimals" }
  if words.get(1) != "from" { return (TiltLimit { largest }, 1) }

  side = Side.all.first_where(side => words.get(2) == side.label)
    else fail Mistake { message: "from needs one of +x, -x, +y, -y, +z and -z" }
  (TiltLimit { largest, side }, 3)
}

// Some editors show these as line breaks, so a comment that ran on past one could hide a rule.
const stray_breaks: List<Text> = ["\r", "\u{85}", "\u{2028}", "\u{2029}"]

pub fn find_stray_break(line: Str) -> Int? {
  stray_breaks.filter_map(stray => line.bytes.find_bytes(stray)).min()
}

spec fn words_of(line: Str) -> List<Str> { line.cut('#').0.words().list() }

spec fn spells(words: [Str], rule: Rule) -> Bool {
  match rule.effect {
    :forbid => words.first() == "forbid" and is_zone_in(words[1..], rule.zone)
    :prefer => words.first() == "prefer" and is_zone_in(words[1..], rule.zone)
    :max_tilt(limit) => words.size >= 2
      and words[0] == "max-tilt"
      and Degrees.read(words[1]) == limit.largest
      and if words.get(2) == "from" {
        words.get(3) == limit.side.label and is_zone_in(words[4..], rule.zone)
      } else {
        limit.side is :plus_z and is_zone_in(words[2..], rule.zone)
      }
  }
}

// Returns none for a line that's blank or only a comment.
fn parse_rule(line: Size, text: Str) -> Rule? {
  claim if succeeds { (result is none) == words_of(text).is_empty() }
  claim if succeeds and result is some(rule) { rule.line == line and spells(words_of(text), rule) }

  if find_stray_break(text.trim_end()) is not none {
    fail Mistake { message: "lines have to end with LF or CR LF" }
  }

  words = text.cut('#').0.words().list()
  match try words.first() {
    "forbid" => Rule { line, effect: :forbid, zone: parse_zone(words[1..]) }
    "prefer" => Rule { line, effect: :prefer, zone: parse_zone(words[1..]) }
    "max-tilt" => {
      (limit, used) = parse_tilt_limit(words[1..])
      Rule { line, effect: :max_tilt(limit), zone: parse_zone(words[1 + used..]) }
    }
    else => fail Mistake { message: "expected forbid, prefer or max-tilt, but found {words[0]}" }
  }
}

pub fn degrees_text(degrees: Degrees) -> Text { degrees.text().without_trailing_zeros() }

pub fn length_text(length: Millimeters) -> Text { length.text().without_trailing_zeros() }

fn range_text(low: Millimeters, high: Millimeters) -> Text {
  "{length_text(low)}..{length_text(high)}"
}

// An axis with no bounds is left out.
pub fn zone_words(zone: Zone) -> List<Text> {
  var words = List<Text>()
  for (axis, span) in [("x", zone.x), ("y", zone.y), ("z", zone.z)] {
    if span != zones.whole_axis { words += [Text(axis), range_text(span.low, span.high)] }
  }

  words
}

// Writes a rule as the operator could have typed it.
pub fn rule_text(rule: Rule) -> Text {
  effect: Text = match rule.effect {
    :forbid => "forbid"
    :prefer => "prefer"
    :max_tilt(limit) if limit.side is :plus_z => "max-tilt {degrees_text(limit.largest)}"
    :max_tilt(limit) => "max-tilt {degrees_text(limit.largest)} from {limit.side.label}"
  }

  ([effect] + zone_words(rule.zone)).join(" ")
}

fn describe(effect: Effect) -> Text {
  match effect {
    :forbid => "forbids"
    :prefer => "prefers"
    :max_tilt(limit) => "sets max-tilt {degrees_text(limit.largest)} from {limit.side.label} in"
  }
}

fn complain(conflict: Conflict) -> Complaint {
  Complaint {
    line: conflict.rule.line,
    message: "disagrees with line {conflict.other.line}, which {describe(conflict.other.effect)} some of the same region",
  }
}

// Each line that has any words is among the rules, under its own number, and nothing else is.
pub spec fn are_rules_of(lines: [Str], rules: [Rule]) -> Bool {
  (every index, line in lines {
    words_of(line).is_empty() or any rule in rules { rule.line == index + 1 }
  })
    and every rule in rules {
      1 <= rule.line <= lines.size and spells(words_of(lines[rule.line - 1]), rule)
    }
}

spec fn is_unreadable(lines: [Str], number: Size) -> Bool {
  1 <= number <= lines.size and parse_rule(number, lines[number - 1]) fails _
}

spec fn is_on_its_line(lines: [Str], rule: Rule) -> Bool {
  1 <= rule.line <= lines.size
    and parse_rule(rule.line, lines[rule.line - 1]) returns some(found)
    and found == rule
}

// The line can't be read, or its rule disagrees with another line's.
spec fn is_at_fault(lines: [Str], number: Size) -> Bool {
  is_unreadable(lines, number) or any rule: Rule {
    rule.line == number and is_on_its_line(lines, rule) and any other: Rule {
      is_on_its_line(lines, other) and sheets.disagree(rule, other)
    }
  }
}

spec fn mentions(complaints: [Complaint], number: Size) -> Bool {
  any complaint in complaints { complaint.line == number }
}

// Returns the rules, and a complaint for each line that can't be read.
fn parse_lines(lines: [Str]) -> (List<Rule>, List<Complaint>) {
  claim if result.1.is_empty() { are_rules_of(lines, result.0) }
  claim every rule: Rule { result.0.has(rule) == is_on_its_line(lines, rule) }
  claim every number: Size { mentions(result.1, number) == is_unreadable(lines, number) }

  var rules = List<Rule>(), mistakes = List<Complaint>()
  for index, line in lines {
    invariant if mistakes.is_empty() { are_rules_of(lines[..index], rules) }
    invariant every rule: Rule {
      rules.has(rule) == (rule.line <= index and is_on_its_line(lines, rule))
    }

    invariant every number: Size {
      mentions(mistakes, number) == (number <= index and is_unreadable(lines, number))
    }

    parsed = parse_rule(index + 1, line) catch mistake {
      mistakes.push(Complaint { line: index + 1, message: mistake.message })
      continue
    }

    if parsed is some(rule) { rules.push(rule) }
  }

  (rules, mistakes)
}

// Adds a complaint for each rule that disagrees with another, and puts them all in order.
fn with_conflicts(take complaints: List<Complaint>, rules: [Rule]) -> List<Complaint> {
  claim every number: Size {
    mentions(result, number)
      == (mentions(old complaints, number) or any rule in rules {
        rule.line == number and any other in rules { sheets.disagree(rule, other) }
      })
  }

  complaints.append(sheets.conflicts(rules).map(complain))
  complaints.sort_by(complaint => complaint.line)
  complaints
}

// Fails with every line that can't be read, and every rule that disagrees with another.
pub fn parse(text: Str) -> Sheet {
  claim if succeeds { are_rules_of(text.lines(), result.rules) }

  // A sheet is refused just when a line is at fault, and the complaints are about just those lines.
  claim fails == any number: Size { is_at_fault(text.lines(), number) }
  claim if fails Refused(refused) {
    every number: Size {
      mentions(refused.complaints, number) == is_at_fault(text.lines(), number)
    }
  }

  (rules, mistakes) = parse_lines(text.lines())
  if mistakes.is_empty() and Sheet.of(rules) is some(sheet) { return sheet }

  // Either a mistake or a disagreement names a line that's at fault.
  prove if mistakes.first() is some(first) {
    mentions(mistakes, first.line) and is_at_fault(text.lines(), first.line)
  }

  prove every a in rules {
    every b in rules {
      if sheets.disagree(a, b) {
        is_on_its_line(text.lines(), a)
          and is_on_its_line(text.lines(), b)
          and is_at_fault(text.lines(), a.line)
      }
    }
  }

  fail Refused { complaints: with_conflicts(mistakes, rules) }
}

// Returns no complaints if the sheet is accepted.
pub fn complaints_about(text: Str) -> List<Complaint> {
  _ = parse(text) catch refused { return refused.complaints }
  []
}
