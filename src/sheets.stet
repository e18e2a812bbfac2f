// Grasp rules, and sheets of them. A product has one sheet and so has its family, so rules of equal
// specificity for an item are always on the same sheet.
import ./zones { Zone }

pub type Degrees = Decimal(2)

// The side of the product that a gripper comes from, and the unit vector that points out of it.
pub table Side | label: Str | x: F64 | y: F64 | z: F64 {
  plus_x       | "+x"       | 1.0    | 0.0    | 0.0
  minus_x      | "-x"       | -1.0   | 0.0    | 0.0
  plus_y       | "+y"       | 0.0    | 1.0    | 0.0
  minus_y      | "-y"       | 0.0    | -1.0   | 0.0
  plus_z       | "+z"       | 0.0    | 0.0    | 1.0
  minus_z      | "-z"       | 0.0    | 0.0    | -1.0
}

pub type Tilt = Degrees where 0 <= it <= 180

pub data TiltLimit { largest: Tilt, side: Side = :plus_z }

pub type Effect = forbid | prefer | max_tilt(TiltLimit)

pub data Rule { line: Size, effect: Effect, zone: Zone }

// Whether two effects answer the same question: where to grasp, or how far to tilt.
pub fn Effect.has_same_subject(self, other: Effect) -> Bool {
  (self is :max_tilt(_)) == (other is :max_tilt(_))
}

pub fn disagree(a: Rule, b: Rule) -> Bool {
  claim result
    == (a.zone.overlaps(b.zone) and match (a.effect, b.effect) {
      (:forbid, :prefer) | (:prefer, :forbid) => true
      (:max_tilt(first), :max_tilt(second)) => first != second
      else => false
    })

  a.effect.has_same_subject(b.effect) and a.effect != b.effect and a.zone.overlaps(b.zone)
}

// Only a Sheet can be used to rank grasps, so rules that disagree never are.
pub type Sheet { pub readonly rules: List<Rule> }
  claim every a in @rules {
    every b in @rules { not disagree(a, b) }
  }

pub fn Sheet.empty() -> Sheet { Sheet { rules: [] } }

// Returns none if two of the rules disagree.
pub fn Sheet.of(take rules: List<Rule>) -> Sheet? {
  claim (result is none) == any a in old rules {
    any b in old rules { disagree(a, b) }
  }

  claim if result is some(sheet) { sheet.rules == old rules }

  if rules.any(a => rules.any(b => disagree(a, b))) { return none }
  Sheet { rules }
}

// A rule, and the first of the rules that it disagrees with.
pub data Conflict { rule: Rule, other: Rule }

pub fn conflicts(rules: [Rule]) -> List<Conflict> {
  // Both rules of every disagreement are reported, and no other rule is.
  claim every a in rules {
    every b in rules {
      if disagree(a, b) {
        result.any(found => found.rule == a) and result.any(found => found.rule == b)
      }
    }
  }

  claim every found in result {
    rules.has(found.rule) and rules.has(found.other) and disagree(found.rule, found.other)
  }

  rules.filter_map(rule => Conflict {
    rule,
    other: try rules.first_where(other => disagree(rule, other)),
  })
}
