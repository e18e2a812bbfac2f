// Reads one line of a sheet as a rule.
import ./extents { Bounds, End, Length, Percent, Range }
import ./fitting { WrittenRule }
import ./sheets { Degrees, Side, Tilt, TiltLimit }
import ./zones { Millimeters, Span }

// Why a line can't be read.
pub data Mistake { message: Text }

spec fn is_offset(text: Str, offset: Length) -> Bool {
  if text.is_empty() {
    offset == 0
  } else {
    (text.starts_with("+") or text.starts_with("-")) and Millimeters.read(text) == offset
  }
}

spec fn is_end_written_as(end: End, word: Str) -> Bool {
  match end {
    :fixed(at) => Millimeters.read(word) == at
    :measured(percent, offset) => (percent == 0
        and word.strip_prefix("min") is some(rest)
        and is_offset(rest, offset))
      or (percent == 100 and word.strip_prefix("max") is some(rest) and is_offset(rest, offset))
      or (word.cut('%') is (digits, some(rest))
        and digits.parse_digits(10) == percent
        and is_offset(rest, offset))
  }
}

spec fn is_written_as(range: Range, word: Str) -> Bool {
  word.size <= Size.max_items() and word.cut_text("..") is (from, some(to)) and match range {
    :fixed(span) => Millimeters.read(from) == span.low and Millimeters.read(to) == span.high
    :measured(low, high, _) => is_end_written_as(low, from)
      and is_end_written_as(high, to)
      and (low is :measured(_, _) or high is :measured(_, _))
  }
}

// The range is the one that follows the axis's name, or the whole axis if it isn't named.
spec fn is_axis_in(words: [Str], axis: Str, range: Range) -> Bool {
  (words.has(axis) or range == :fixed(zones.whole_axis)) and every at, word in words {
    if word == axis { at + 1 < words.size and is_written_as(range, words[at + 1]) }
  }
}

spec fn are_bounds_in(words: [Str], bounds: Bounds) -> Bool {
  is_axis_in(words, "x", bounds.x)
    and is_axis_in(words, "y", bounds.y)
    and is_axis_in(words, "z", bounds.z)
}

// Reads the `min`, `max` or `50%` that a word starts with, and returns the rest too.
fn parse_percent(word: Str) -> (Percent, Str)? {
  if word.strip_prefix("min") is some(rest) { return (0, rest) }
  if word.strip_prefix("max") is some(rest) { return (100, rest) }
  (digits, rest) = word.cut('%')
  (try Percent.of(try digits.parse_digits(10)), try rest)
}

// Reads an end such as `35.5`, `max` or `50%-20`.
fn parse_end(word: Str) -> End? {
  claim if result is some(end) { is_end_written_as(end, word) }

  if Millimeters.read(word) is some(at) { return :fixed(at) }
  (percent, offset) = try parse_percent(word)
  if offset.is_empty() { return :measured(percent, 0) }
  if not offset.starts_with("+") and not offset.starts_with("-") { return none }
  :measured(percent, try Length.of(try Millimeters.read(offset)))
}

// Reads a range such as `-20..35.5` or `-5..max+5`.
fn parse_range(word: Str) -> Range {
  claim if succeeds { is_written_as(result, word) }

  (start, rest) = word.cut_text("..")

  // With three dots, `0...5` would be read as ending at half a millimeter.
  if not word.contains("...")
      and parse_end(start) is some(from)
      and parse_end(rest else "") is some(to) {
    (:fixed(low), :fixed(high)) = (from, to) else return :measured(from, to, word)
    if low < high { return :fixed(Span { low, high }) }
    fail Mistake { message: "the range {word} has to go from a lower number to a higher one" }
  }

  var message = "{word} isn't a range of millimeters like -20..35.5, with up to 3 decimals"
  if word.contains("min") or word.contains("max") or word.contains("%") {
    message += "; an end may also be min, max or 0% to 100%, plus or minus up to 100000, as in max-10"
  }

  fail Mistake { message }
}

// Reads words such as `x 0..10 z 5..8`.
fn parse_bounds(words: [Str]) -> Bounds {
  claim if succeeds { are_bounds_in(words, result) }

  var bounds = Bounds {}, seen = List<Str>()
  for at in 0..words.size by 2 {
    // The bounds are what the words so far say, and no range among them can pass for an axis's
    // name.
    invariant at <= words.size and are_bounds_in(words[..at], bounds)
    invariant every word in words[..at] { seen.has(word) or word.size > 1 }

    axis = words[at]
    if axis is not ("x" | "y" | "z") {
      fail Mistake { message: "expected x, y or z, but found {axis}" }
    }

    if seen.has(axis) { fail Mistake { message: "{axis} is given twice" } }
    seen.push(axis)

    range = parse_range(words.get(at + 1)
      else fail Mistake { message: "{axis} needs a range like -20..35.5" })
    match axis {
      "x" => bounds.x = range
      "y" => bounds.y = range
      else => bounds.z = range
    }
  }

  bounds
}

fn parse_tilt(word: Str) -> Tilt? { Tilt.of(try Degrees.read(word)) }

// Reads words such as `15 from -x`, and returns how many of them it used.
fn parse_tilt_limit(words: [Str]) -> (TiltLimit, Size) {
  largest = parse_tilt(words.first() else "")
    else fail Mistake { message: "max-tilt needs 0 to 180 degrees, with up to 2 decimals" }
  if words.get(1) != "from" { return (TiltLimit { largest }, 1) }

  side = Side.all.first_where(side => words.get(2) == side.label)
    else fail Mistake { message: "from needs one of +x, -x, +y, -y, +z and -z" }
  (TiltLimit { largest, side }, 3)
}

// Some editors show these as line breaks, so a comment that ran on past one could hide a rule.
const stray_breaks: List<Text> = ["\r", "\u{85}", "\u{2028}", "\u{2029}"]

pub fn find_stray_break(line: Str) -> Int? {
  stray_breaks.filter_map(stray => line.bytes.find_bytes(stray)).min()
}

pub spec fn words_of(line: Str) -> List<Str> { line.cut('#').0.words().list() }

pub spec fn spells(words: [Str], rule: WrittenRule) -> Bool {
  match rule.effect {
    :forbid => words.first() == "forbid" and are_bounds_in(words[1..], rule.bounds)
    :prefer => words.first() == "prefer" and are_bounds_in(words[1..], rule.bounds)
    :max_tilt(limit) => words.size >= 2
      and words[0] == "max-tilt"
      and Degrees.read(words[1]) == limit.largest
      and if words.get(2) == "from" {
        words.get(3) == limit.side.label and are_bounds_in(words[4..], rule.bounds)
      } else {
        limit.side is :plus_z and are_bounds_in(words[2..], rule.bounds)
      }
  }
}

// Returns none for a line that's blank or only a comment.
pub fn parse_rule(line: Size, text: Str) -> WrittenRule? {
  claim if succeeds { (result is none) == words_of(text).is_empty() }
  claim if succeeds and result is some(rule) { rule.line == line and spells(words_of(text), rule) }

  if find_stray_break(text.trim_end()) is not none {
    fail Mistake { message: "lines have to end with LF or CR LF" }
  }

  words = text.cut('#').0.words().list()
  match try words.first() {
    "forbid" => WrittenRule { line, effect: :forbid, bounds: parse_bounds(words[1..]) }
    "prefer" => WrittenRule { line, effect: :prefer, bounds: parse_bounds(words[1..]) }
    "max-tilt" => {
      (limit, used) = parse_tilt_limit(words[1..])
      WrittenRule { line, effect: :max_tilt(limit), bounds: parse_bounds(words[1 + used..]) }
    }
    else => fail Mistake { message: "expected forbid, prefer or max-tilt, but found {words[0]}" }
  }
}
