// A slow model of measured ends, which calls none of the program's code. It turns a sheet into the
// millimeters that it means for one product, or into its complaints. Lengths are in micrometers,
// and near the other model's lattice, so that boxes often touch each other and that model's
// contacts.
import ./model { Cube, Kind, Product, Small }

const step = 12_125

type Percent = Int where 0 <= it <= 100
pub type Anchor = fixed | min | max | middle | percent(Percent)
pub data ModelEnd { anchor: Anchor, steps: Small }
pub data MeasuredRule { kind: Kind, box: [(ModelEnd, ModelEnd)?; 3] }
pub type MeasuredSheet = List<MeasuredRule> where it.size <= 6

// On each axis, the steps below and above the origin. Some are odd, so that halves are rounded.
pub type ModelExtent = [(Cube, Cube); 3]
pub data ModelProduct { product: Product, extent: ModelExtent? }

const axes: List<Text> = ["x", "y", "z"]

fn faces(steps: (Cube, Cube)) -> (Int, Int) { (-steps.0 * step, (steps.1 + 1) * step) }

fn millimeters(micrometers: Int) -> F64 { F64(micrometers) / 1000.0 }

pub fn ModelProduct.entry(self) -> Text {
  extent = @extent else return "\"{@product.name}\": \"cartons\""
  pairs = [0, 1, 2].map(axis => {
    (low, high) = faces(extent[axis])
    "\"{axes[axis]}\": [{millimeters(low)}, {millimeters(high)}]"
  })

  "\"{@product.name}\": \{\"family\": \"cartons\", \"extent_mm\": \{{pairs.join(", ")}}}"
}

fn ModelEnd.text(self) -> Text {
  length = "{millimeters(@steps * step)}"
  offset = if @steps == 0 { "" } else if @steps > 0 { "+{length}" } else { length }
  match @anchor {
    :fixed => length
    :min => "min{offset}"
    :max => "max{offset}"
    :middle => "50%{offset}"
    :percent(percent) => "{percent}%{offset}"
  }
}

// Of the two whole numbers around it, takes the nearer, or else the higher.
fn nearest(low: Int, high: Int, percent: Int) -> Int {
  hundredths = low * (100 - percent) + high * percent
  below = hundredths.floor_div(100)
  if hundredths - below * 100 < (below + 1) * 100 - hundredths { below } else { below + 1 }
}

fn ModelEnd.place(self, product: ModelProduct, axis: Size) -> Int {
  if @anchor is :fixed { return @steps * step }
  extent = product.extent else panic("only a product with an extent is measured")
  (low, high) = faces(extent[axis])
  @steps * step + match @anchor {
    :min | :fixed => low
    :max => high
    :middle => nearest(low, high, 50)
    :percent(percent) => nearest(low, high, percent)
  }
}

fn MeasuredRule.is_measured(self) -> Bool {
  @box.any(ends => ends is some((a, b)) and (a.anchor is not :fixed or b.anchor is not :fixed))
}

fn MeasuredRule.range_on(self, product: ModelProduct, axis: Size) -> (Int, Int)? {
  (from, to) = try @box[axis]
  (from.place(product, axis), to.place(product, axis))
}

// With a product, it's the line that `show` prints. Without one, it's as the operator wrote it.
pub fn MeasuredRule.text(self, product: ModelProduct? = none) -> Text {
  var text: Text = match @kind {
    :forbid => "forbid"
    :prefer => "prefer"
    :tilt(limit, :plus_z) if product is not none => "max-tilt {limit.degrees}"
    :tilt(limit, side) => "max-tilt {limit.degrees}{side.words}"
  }

  for axis, name in axes {
    (from, to) = @box[axis] else continue
    text += if product is some(sized) {
      " {name} {millimeters(from.place(sized, axis))}..{millimeters(to.place(sized, axis))}"
    } else {
      " {name} {from.text()}..{to.text()}"
    }
  }

  text
}

fn MeasuredRule.misfit(self, product: ModelProduct) -> Text? {
  for ends in @box {
    if ends is some((a, b)) and a.anchor is :fixed and b.anchor is :fixed and a.steps >= b.steps {
      return "the range {a.text()}..{b.text()} has to go from a lower number to a higher one"
    }
  }

  name = product.product.name
  if @is_measured() and product.extent is none {
    return "product {name} has no extent in products.json"
  }

  for axis in 0..3 {
    (from, to) = @box[axis] else continue
    (low, high) = (from.place(product, axis), to.place(product, axis))
    if low >= high {
      return "the range {from.text()}..{to.text()} comes to {millimeters(low)}..{millimeters(high)} for product {name}"
    }
  }

  none
}

fn share_volume(a: MeasuredRule, b: MeasuredRule, product: ModelProduct) -> Bool {
  [0, 1, 2].all(axis => {
    first = a.range_on(product, axis) else return true
    second = b.range_on(product, axis) else return true
    max(first.0, second.0) < min(first.1, second.1)
  })
}

// What the second kind does, if that contradicts the first.
fn contradiction(kind: Kind, other: Kind) -> Text? {
  match (kind, other) {
    (:prefer, :forbid) => "forbids"
    (:forbid, :prefer) => "prefers"
    (:tilt(first, from), :tilt(limit, side))
      if first != limit or from.axis != side.axis or from.sign != side.sign => "sets max-tilt {limit.degrees} from {if side.sign > 0.0 { "+" } else { "-" }}{axes[side.axis]} in"
    else => none
  }
}

fn complaint(rule: MeasuredRule, rules: [MeasuredRule], product: ModelProduct) -> Text? {
  if rule.misfit(product) is some(message) { return message }
  for index, other in rules {
    if other.misfit(product) is not none or not share_volume(rule, other, product) { continue }
    verb = contradiction(rule.kind, other.kind) else continue
    message = "disagrees with line {index + 1}, which {verb} some of the same region"
    if not rule.is_measured() and not other.is_measured() { return message }
    return "{message} for product {product.product.name}"
  }

  none
}

// Each starts with its line's number.
pub fn complaints(rules: [MeasuredRule], products: [ModelProduct]) -> List<Text> {
  by_name = products.sorted_by(product => product.product.name)
  var found = List<Text>()
  for index, rule in rules {
    messages = by_name.filter_map(product => complaint(rule, rules, product))
    if messages.first() is some(message) { found.push("{index + 1}: {message}") }
  }

  found
}

// Few generated ranges ascend for every product, so this turns or drops those that don't.
pub fn straightened(take rule: MeasuredRule, products: [ModelProduct]) -> MeasuredRule {
  for axis in 0..3 {
    (a, b) = rule.box[axis] else continue
    rule.box[axis] = none
    for ends in [(a, b), (b, a)] {
      var tried = rule
      tried.box[axis] = ends
      if complaints([tried], products).is_empty() { rule = tried }
    }
  }

  rule
}

// Leaves out each rule that would have the sheet refused.
pub fn mended(rules: [MeasuredRule], products: [ModelProduct]) -> List<MeasuredRule> {
  var kept = List<MeasuredRule>()
  for rule in rules {
    kept.push(straightened(rule, products))
    if not complaints(kept, products).is_empty() { _ = kept.pop() }
  }

  kept
}

pub fn sheet_file(rules: [MeasuredRule]) -> Text { rules.map(rule => "{rule.text()}\n").join("") }
