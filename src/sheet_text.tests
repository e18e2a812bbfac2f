import ./extents { Extent, Length, Reach }
import ./samples { fixed_sheet }
import ./sheets { Rule, TiltLimit }
import ./zones { Millimeters, Span, Zone }

fn messages(text: Str, products: [Product] = []) -> List<Text> {
  complaints_about(text, products).map(complaint => "{complaint.line}: {complaint.message}")
}

fn span(low: Millimeters, high: Millimeters) -> Span { Span { low, high } }

test "each kind of rule is read, with its line" {
  sheet = fixed_sheet("""
    # A carton
    forbid z 75..85  x -20..35.5  # the label

    \tprefer y 1..2 z 0..5
    max-tilt 12.5 x 0..1
    max-tilt 90 from -x x 1..2
    """)
  expect sheet.rules == [
    Rule { line: 2, effect: :forbid, zone: Zone { x: span(-20, 35.5), z: span(75, 85) } },
    Rule { line: 4, effect: :prefer, zone: Zone { y: span(1, 2), z: span(0, 5) } },
    Rule { line: 5, effect: :max_tilt(TiltLimit { largest: 12.5 }), zone: Zone { x: span(0, 1) } },
    Rule {
      line: 6,
      effect: :max_tilt(TiltLimit { largest: 90, side: :minus_x }),
      zone: Zone { x: span(1, 2) },
    },
  ]
}

test "a sheet may be empty, or come from Windows" {
  expect fixed_sheet("").rules.is_empty()
  expect fixed_sheet("\u{feff}# all of it\r\nforbid\r\n").rules
    == [Rule { line: 2, effect: :forbid, zone: Zone {} }]
}

test "any zone can be written and read back" (zone: Zone) {
  text = "forbid x {zone.x.low}..{zone.x.high} y {zone.y.low}..{zone.y.high} z {zone.z.low}..{zone.z.high}"
  expect fixed_sheet(text).rules == [Rule { line: 1, effect: :forbid, zone }]
}

test "a line that can't be read says what's wrong" {
  expect messages("forbit") == ["1: expected forbid, prefer or max-tilt, but found forbit"]
  expect messages("forbid label") == ["1: expected x, y or z, but found label"]
  expect messages("forbid x 1..2 x 3..4") == ["1: x is given twice"]
  expect messages("prefer x 1..2 y") == ["1: y needs a range like -20..35.5"]
  expect messages("max-tilt 5 from top") == ["1: from needs one of +x, -x, +y, -y, +z and -z"]
  expect messages("# label\rforbid") == ["1: lines have to end with LF or CR LF"]
}

test "a comment can't hide a rule behind another kind of line break" {
  expect messages("# label{each("\r", "\u{85}", "\u{2028}", "\u{2029}")}forbid")
    == ["1: lines have to end with LF or CR LF"]
}

test "a range needs two exact numbers" {
  range = each("5", "1..", "..1", "0...5", "1..2..3", "0..0.0001", "0..1e99", "a..b", "1,5..2")
  expect messages("forbid x {range}")
    == ["1: {range} isn't a range of millimeters like -20..35.5, with up to 3 decimals"]
}

test "a zone can't be flat or inside out" {
  range = each("80..80", "2..1")
  expect messages("forbid z {range}")
    == ["1: the range {range} has to go from a lower number to a higher one"]
}

test "a tilt is from 0 to 180 degrees" {
  expect messages("max-tilt {each("0", "180")}").is_empty()
  expect messages("max-tilt {each("", "-1", "180.01", "1.001", "x 1..2")}")
    == ["1: max-tilt needs 0 to 180 degrees, with up to 2 decimals"]
}

test "disagreements and mistakes are all reported at once, in order" {
  expect messages("forbid x 0..10\nprefer x 5..20\nmax-tilt\nmax-tilt 10\nmax-tilt 7.5 y 0..1") == [
    "1: disagrees with line 2, which prefers some of the same region",
    "2: disagrees with line 1, which forbids some of the same region",
    "3: max-tilt needs 0 to 180 degrees, with up to 2 decimals",
    "4: disagrees with line 5, which sets max-tilt 7.5 from +z in some of the same region",
    "5: disagrees with line 4, which sets max-tilt 10 from +z in some of the same region",
  ]
}

test "a damaged line is read as a rule or complained about, and never skipped" (
  position: u8,
  letter: Char,
) {
  line = "max-tilt 12.5 from -x x -1..2 z 3..4.5"
  at = Int(position) % line.size
  if letter is '\n' | '#' { return }  // These would make a second line, or a comment.

  sheet = fixed_sheet("{line[..at]}{letter}{line[at + 1..]}") catch refused {
    expect refused.complaints.size == 1
    return
  }

  expect sheet.rules.size == 1
}

fn carton(name: Str, length: Length) -> Product {
  side = Reach { min: -30, max: 30 }
  Product { name, extent: Extent { x: Reach { min: 0, max: length }, y: side, z: side } }
}

const cereal = carton("cereal", 160)
const mug = Product { name: "mug", extent: none }
const tea = carton("tea", 100)

fn on_tea(range: Str) -> Span {
  sheet = parse("forbid x {range}", [tea])
  sheet.on(tea.extent).rules[0].zone.x
}

test "either end may be min, max or a percentage, with an offset" {
  expect on_tea("min..max") == span(0, 100) and on_tea("0%..100%") == span(0, 100)
  expect on_tea("max-70..max-10") == span(30, 90)
  expect on_tea("50%-20.001..50%+0.5") == span(29.999, 50.5)
  expect on_tea("min-100000..max+100000") == span(-100_000, 100_100)
  expect on_tea("-200000..7%") == span(-200_000, 7) and on_tea("max..200000") == span(100, 200_000)
}

test "a measured end that's misspelled or out of range can't be read" {
  end = each("mid", "MAX", "max5", "max+", "max+-5", "max+5+5", "-max", "max%", "%", "50%%", "50%5")
  expect messages("forbid x min..{end}", [tea])[0].starts_with("1: min..{end} isn't a range")

  number = each("101%", "-1%", "+5%", "50.5%", "max+0.0001", "max+100000.001", "min-100000.001")
  expect messages("forbid x {number}..0", [tea, mug]) == [
    "1: {number}..0 isn't a range of millimeters like -20..35.5, with up to 3 decimals; an end may also be min, max or 0% to 100%, plus or minus up to 100000, as in max-10",
  ]
}

test "a line that can't be placed names the first product for which it can't" {
  expect messages("max-tilt 20\nforbid x 0..max", [tea, Product { name: "tin", extent: none }, mug])
    == ["2: product mug has no extent in products.json"]
  expect messages("prefer x min+60..max-60", [tea, cereal])
    == ["1: the range min+60..max-60 comes to 60..40 for product tea"]
  expect messages("prefer x min+80.0..max-80", [tea, mug, cereal])
    == ["1: the range min+80.0..max-80 comes to 80..80 for product cereal"]
}

test "a disagreement names the product if either line has a measured end" {
  expect messages("forbid x max-70..max-10\nprefer x 0..40", [cereal, tea]) == [
    "1: disagrees with line 2, which prefers some of the same region for product tea",
    "2: disagrees with line 1, which forbids some of the same region for product tea",
  ]
  expect messages("forbid x max-70..max-10\nprefer x 0..40\nforbid x 0..1", [tea, cereal]) == [
    "1: disagrees with line 2, which prefers some of the same region for product tea",
    "2: disagrees with line 3, which forbids some of the same region",
    "3: disagrees with line 2, which prefers some of the same region",
  ]
}

test "each line has its own first product" {
  expect messages("forbid x max-70..max-10\nprefer x 0..40\nprefer q", [tea, mug, cereal]) == [
    "1: product mug has no extent in products.json",
    "2: disagrees with line 1, which forbids some of the same region for product tea",
    "3: expected x, y or z, but found q",
  ]
}
