import ./zones { Millimeters, Span }

fn strip(line: Size, effect: Effect, low: Millimeters, high: Millimeters) -> Rule {
  Rule { line, effect, zone: Zone { x: Span { low, high } } }
}

fn tilt(largest: Tilt, side: Side = :plus_z) -> Effect { :max_tilt(TiltLimit { largest, side }) }

fn conflicting_lines(rules: [Rule]) -> List<(Size, Size)> {
  conflicts(rules).map(found => (found.rule.line, found.other.line))
}

test "a region can't be both forbidden and preferred" {
  rules: List<Rule> = [
    strip(1, :forbid, 0, 10),
    strip(2, :forbid, 50, 60),
    strip(3, :prefer, 9, 20),
  ]
  expect Sheet.of(rules) is none
  expect conflicting_lines(rules) == [(1, 3), (3, 1)]
}

test "a region can't have two tilt limits" {
  expect disagree(strip(1, tilt(10), 0, 10), strip(2, tilt(20), 5, 15))
  expect disagree(strip(1, tilt(10), 0, 10), strip(2, tilt(10, :minus_x), 5, 15))
}

test "rules may repeat each other, touch, or be about different things" {
  rules: List<Rule> = [
    strip(1, :forbid, 0, 10),
    strip(2, :forbid, 5, 10),
    strip(3, :prefer, 10, 20),
    strip(4, tilt(10), 0, 15),
    strip(5, tilt(10), 5, 15),
    strip(6, tilt(30), 15, 20),
  ]
  expect Sheet.of(rules) is some(sheet) and sheet.rules == rules
  expect conflicts(rules).is_empty()
}

test "every rule in a disagreement is reported once" {
  rules: List<Rule> = [
    strip(1, :forbid, 0, 10),
    strip(2, :forbid, 20, 30),
    strip(3, :prefer, 5, 25),
  ]
  expect conflicting_lines(rules) == [(1, 3), (2, 3), (3, 1)]
}
