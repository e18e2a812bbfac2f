// Writes rules, lengths and angles as the operator could have typed them.
import ./sheets { Degrees, Rule }
import ./zones { Millimeters, Zone }

pub fn degrees_text(degrees: Degrees) -> Text { degrees.text().without_trailing_zeros() }

pub fn length_text(length: Millimeters) -> Text { length.text().without_trailing_zeros() }

pub fn range_text(low: Millimeters, high: Millimeters) -> Text {
  "{length_text(low)}..{length_text(high)}"
}

// An axis with no bounds is left out.
pub fn zone_words(zone: Zone) -> List<Text> {
  var words = List<Text>()
  for (axis, span) in [("x", zone.x), ("y", zone.y), ("z", zone.z)] {
    if span != zones.whole_axis { words += [Text(axis), range_text(span.low, span.high)] }
  }

  words
}

// Writes a rule as the operator could have typed it.
pub fn rule_text(rule: Rule) -> Text {
  effect: Text = match rule.effect {
    :forbid => "forbid"
    :prefer => "prefer"
    :max_tilt(limit) if limit.side is :plus_z => "max-tilt {degrees_text(limit.largest)}"
    :max_tilt(limit) => "max-tilt {degrees_text(limit.largest)} from {limit.side.label}"
  }

  ([effect] + zone_words(rule.zone)).join(" ")
}
