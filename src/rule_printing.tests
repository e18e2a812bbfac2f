import ./samples { fixed_sheet }
import ./sheets { Effect }
import ./zones { Span }

test "a rule that's written out reads back as the same rule" (
  effect: Effect,
  x: Span?,
  y: Span?,
  z: Span?,
) {
  all = zones.whole_axis
  rule = Rule { line: 1, effect, zone: Zone { x: x else all, y: y else all, z: z else all } }
  expect fixed_sheet(rule_text(rule)).rules == [rule]
}
