// A slow model of SPEC.md, which calls none of the program's code. A product is a block of 3 by 3
// by 3 cubes, and a region is a set of points on a lattice that's twice as fine. So a contact can
// be inside a cube, on a face, an edge or a corner, or outside the block. The model judges a grasp
// on its product and then places it in the scene, where the program starts from the scene.

// The cubes' faces are at the even steps from 0 to 6.
pub type Step = Int where -1 <= it <= 7
pub type Cube = Int where 0 <= it <= 2
pub type Small = Int where -2 <= it <= 2

const all_steps: List<Step> = [-1, 0, 1, 2, 3, 4, 5, 6, 7]

fn millimeters(step: Int) -> F64 { F64(step - 3) * 12.125 }

// Two of the products have the name of a family that they aren't in.
pub table Product | family: Family? {
  tea             | :cartons
  cereal          | :cartons
  cartons         | :tea
  mug             | none
}

pub type Family = cartons | tea

pub const products_file = `{"tea": "cartons", "cereal": "cartons", "cartons": "tea", "mug": null}`

pub table ModelSide | words: Str | axis: Size | sign: F64 {
  unnamed           | ""         | 2          | 1.0
  plus_x            | " from +x" | 0          | 1.0
  minus_x           | " from -x" | 0          | -1.0
  plus_y            | " from +y" | 1          | 1.0
  minus_y           | " from -y" | 1          | -1.0
  plus_z            | " from +z" | 2          | 1.0
  minus_z           | " from -z" | 2          | -1.0
}

// A grasp can tilt by exactly one of these.
pub table Limit | degrees: Int {
  right         | 90
  half          | 45
  wide          | 135
}

pub type Kind = forbid | prefer | tilt(Limit, ModelSide)

// On each axis it reaches from one cube to another, or has no bounds.
pub data ModelRule { kind: Kind, box: [(Cube, Cube)?; 3] }
pub type ModelSheet = List<ModelRule> where it.size <= 4
pub data ModelSheets { products: [ModelSheet; 4], families: [ModelSheet; 2] }

pub type Direction = [Small; 3] where it.any(part => part != 0)
pub data ModelGrasp { contact: [Step; 3], approach: Direction, score: Cube }

// The w, x, y and z of a quaternion. These have all 24 ways to lay a box down, and many slants.
pub type Turn = [Small; 4] where it.any(part => part != 0)
pub data ModelItem { product: Product, turn: Turn, shift: [i16; 3], grasps: [ModelGrasp; 8] }

fn faces(ends: (Cube, Cube)) -> (Int, Int) {
  (2 * min(ends.0, ends.1), 2 * max(ends.0, ends.1) + 2)
}

fn ModelRule.steps(self, axis: Size) -> List<Step> {
  (low, high) = faces(@box[axis] else return all_steps)
  all_steps.filter(step => low <= step <= high)
}

fn ModelRule.covers(self, point: [Step; 3]) -> Bool {
  [0, 1, 2].all(axis => @steps(axis).has(point[axis]))
}

// The odd steps are the middles of cubes.
fn ModelRule.shares_a_cube(self, other: ModelRule) -> Bool {
  [0, 1, 2].all(axis => @steps(axis).any(step => step % 2 != 0 and other.steps(axis).has(step)))
}

fn contradict(a: ModelRule, b: ModelRule) -> Bool {
  a.shares_a_cube(b) and match (a.kind, b.kind) {
    (:forbid, :prefer) | (:prefer, :forbid) => true
    (:tilt(first, from), :tilt(second, other)) =>
      first != second or from.axis != other.axis or from.sign != other.sign
    else => false
  }
}

// Every rule has a comment above it, so that its line isn't just its place in the list.
fn line_of(index: Int) -> Int { 2 * index + 2 }

pub fn contradicted_lines(rules: [ModelRule]) -> List<Int> {
  var lines = List<Int>()
  for index, rule in rules {
    if rules.any(other => contradict(rule, other)) { lines.push(line_of(index)) }
  }

  lines
}

// Leaves out each rule that contradicts an earlier one, since few generated sheets are accepted.
pub fn mended(rules: [ModelRule]) -> ModelSheet {
  var kept = List<ModelRule>()
  for rule in rules {
    if not kept.any(earlier => contradict(earlier, rule)) { kept.push(rule) }
  }

  kept
}

pub fn sheet_file(rules: [ModelRule]) -> Text {
  var text = ""
  for rule in rules {
    text += "# a rule\n"
    text += match rule.kind {
      :forbid => "forbid"
      :prefer => "prefer"
      :tilt(limit, side) => "max-tilt {limit.degrees}{side.words}"
    }

    for axis, name in ["x", "y", "z"] {
      (low, high) = faces(rule.box[axis] else continue)
      text += " {name} {millimeters(low)}..{millimeters(high)}"
    }

    text += "\n"
  }

  text
}

// Hamilton's product.
fn times(a: [F64; 4], b: [F64; 4]) -> [F64; 4] {
  [
    a[0] * b[0] - a[1] * b[1] - a[2] * b[2] - a[3] * b[3],
    a[0] * b[1] + a[1] * b[0] + a[2] * b[3] - a[3] * b[2],
    a[0] * b[2] - a[1] * b[3] + a[2] * b[0] + a[3] * b[1],
    a[0] * b[3] + a[1] * b[2] - a[2] * b[1] + a[3] * b[0],
  ]
}

fn length(parts: [Small]) -> F64 { F64(parts.sum(part => part * part)).sqrt() }

fn ModelItem.rotation(self) -> [F64; 4] {
  size = length(@turn)
  [F64(@turn[0]) / size, F64(@turn[1]) / size, F64(@turn[2]) / size, F64(@turn[3]) / size]
}

// Turns a vector as the item is turned, moves it by `shift`, and writes it as JSON.
fn ModelItem.placed(self, vector: [F64], shift: [i16; 3]) -> Text {
  q = @rotation()
  turned = times(times(q, [0.0, vector[0], vector[1], vector[2]]), [q[0], -q[1], -q[2], -q[3]])
  "[{turned[1] + F64(shift[0])}, {turned[2] + F64(shift[1])}, {turned[3] + F64(shift[2])}]"
}

fn grasp_id(item: Int, grasp: Int) -> Text { "g{item}.{grasp}" }

fn ModelItem.recording(self, number: Int) -> Text {
  var grasps = List<Text>()
  for index, grasp in @grasps {
    grasps.push("""
      \{"id": "{grasp_id(number, index)}", "score": {grasp.score},
        "contact_mm": {@placed(grasp.contact.map(step => millimeters(step)), @shift)},
        "approach": {@placed(grasp.approach.map(part => F64(part)), [0, 0, 0])}}
      """)
  }

  q = @rotation()
  """
    \{"product": "{@product.name}",
      "pose": \{
        "position_mm": {@placed([0.0, 0.0, 0.0], @shift)},
        "rotation": \{"w": {q[0]}, "x": {q[1]}, "y": {q[2]}, "z": {q[3]}}},
      "grasps": [{grasps.join(", ")}]}
    """
}

pub fn scene_file(items: [ModelItem]) -> Text {
  var recordings = List<Text>()
  for number, item in items { recordings.push(item.recording(number)) }
  "\{\"items\": [{recordings.join(", ")}]}"
}

// Returns the rules that are in force at a point, the product's first, and where each is written.
fn ModelSheets.in_force(self, product: Product, point: [Step; 3]) -> List<(Kind, Text)> {
  own = @products[Int(product)]
  var found = List<(Kind, Text)>()
  for index, rule in own {
    if rule.covers(point) {
      found.push((rule.kind, "(product {product.name}, line {line_of(index)})"))
    }
  }

  family = product.family else return found
  for index, rule in @families[Int(family)] {
    is_overridden = own.any(other => {
      other.covers(point)
        and other.shares_a_cube(rule)
        and (other.kind is :tilt(_, _)) == (rule.kind is :tilt(_, _))
    })

    if rule.covers(point) and not is_overridden {
      found.push((rule.kind, "(family {family.name}, line {line_of(index)})"))
    }
  }

  found
}

// In degrees, to the nearest hundredth.
fn ModelGrasp.tilt_from(self, side: ModelSide) -> F64 {
  cosine = -side.sign * F64(@approach[side.axis]) / length(@approach)
  (cosine.acos().to_degrees() * 100.0).round() / 100.0
}

type Group = preferred | usable | refused

fn ModelSheets.judge(self, product: Product, grasp: ModelGrasp) -> (Group, Text) {
  rules = @in_force(product, grasp.contact)
  for (kind, place) in rules {
    if kind is :forbid { return (:refused, "forbidden {place}") }
    if kind is :tilt(limit, side) and grasp.tilt_from(side) > F64(limit.degrees) {
      return (:refused, "too tilted: {grasp.tilt_from(side)} degrees, over {limit.degrees} {place}")
    }
  }

  for (kind, place) in rules {
    if kind is :prefer { return (:preferred, "preferred {place}") }
  }

  (:usable, "usable")
}

// Returns the rows that --full prints, with one space between their columns.
pub fn ModelSheets.ranking(self, items: [ModelItem]) -> List<Text> {
  var judged = List<(Group, Int, Text)>()
  for number, item in items {
    for index, grasp in item.grasps {
      (group, why) = @judge(item.product, grasp)
      row = "{grasp_id(number, index)} {item.product.name} {grasp.score} {why}"
      judged.push((group, grasp.score, row))
    }
  }

  var rows = List<Text>()
  for wanted in Group.all {
    for wanted_score in [2, 1, 0] {
      for (group, score, row) in judged {
        if group != wanted or score != wanted_score { continue }
        rows.push(if group is :refused { "- {row}" } else { "{rows.size + 1}. {row}" })
      }
    }
  }

  rows
}

fn ModelSheets.top_choice(self, items: [ModelItem]) -> Text {
  best = @ranking(items).first_where(row => row.starts_with("1. ")) else return "no usable grasp"
  best.words().list()[1]
}

// The notes on the top choice: the first of its family's forbidden zones that it's in, and then
// the first of its family's tilt limits that it's over.
pub fn ModelSheets.notes(self, items: [ModelItem]) -> List<Text> {
  top = @top_choice(items)
  var zones = List<Text>(), tilts = List<Text>()
  for number, item in items {
    family = item.product.family else continue
    for position, grasp in item.grasps {
      if grasp_id(number, position) != top { continue }
      for index, rule in @families[Int(family)] {
        if not rule.covers(grasp.contact) { continue }
        ending =
          "(family {family.name}, line {line_of(index)}) that product {item.product.name} overrides"
        if rule.kind is :forbid { zones.push("{top} is in a forbidden zone {ending}") }
        if rule.kind is :tilt(limit, side) and grasp.tilt_from(side) > F64(limit.degrees) {
          tilts.push(
            "{top} tilts {grasp.tilt_from(side)} degrees, over a limit of {limit.degrees} {ending}"
          )
        }
      }
    }
  }

  zones.first_items(1) + tilts.first_items(1)
}

// What the report says after the scene's name.
pub fn headline(before: ModelSheets, after: ModelSheets, items: [ModelItem]) -> Text {
  (was, now) = (before.top_choice(items), after.top_choice(items))
  if was == now { "{was}, unchanged" } else { "{was} -> {now}" }
}

// What `show --full` prints after its first line, leaving out how each rule is spelled.
pub fn ModelSheets.survey(self, product: Product, items: [ModelItem]) -> List<Text> {
  var grasps = List<ModelGrasp>(), rows = List<Text>(), counts = List<Text>()
  for number, item in items {
    if item.product != product { continue }
    for index, grasp in item.grasps {
      at = grasp.contact.map(step => millimeters(step))
      why = @judge(product, grasp).1
      grasps.push(grasp)
      rows.push("  bin {grasp_id(number, index)} at x {at[0]} y {at[1]} z {at[2]}: {why}")
    }
  }

  var owners: List<(Text, ModelSheet)> = [("product {product.name}", @products[Int(product)])]
  if product.family is some(family) {
    owners.push(("family {family.name}", @families[Int(family)]))
  }

  for (owner, rules) in owners {
    for index, rule in rules {
      place = "{owner}, line {line_of(index)}"
      holds = grasps.count(grasp => rule.covers(grasp.contact))
      counts.push("{place}; holds {holds}, decides {rows.count(row => row.ends_with("({place})"))}")
    }
  }

  counts + rows
}
