// The files that the end-to-end tests put in a cell.

pub const tea_sheet = "rules/product/tea.rules"
pub const cereal_sheet = "rules/product/cereal.rules"
pub const cartons_sheet = "rules/family/cartons.rules"
pub const tea_copy = "rules/previous/product-tea.rules"
pub const cartons_copy = "rules/previous/family-cartons.rules"
pub const tea_draft = "rules/drafts/product-tea-1.rules"
pub const cartons_draft = "rules/drafts/family-cartons-1.rules"

pub const products = `{"tea": "cartons", "mug": null}`

// An entry of products.json, for a product that reaches this far along x.
pub fn carton(name: Str, x: Str, y: Str = "-30, 30", z: Str = "-40, 0") -> Text {
  extent = "\{\"x\": [{x}], \"y\": [{y}], \"z\": [{z}]}"
  "\"{name}\": \{\"family\": \"cartons\", \"extent_mm\": {extent}}"
}

pub const sized_cereal = carton("cereal", "-80, 80", "-50, 50", "-60, 0")
pub const sized_tea = carton("tea", "0, 100")

pub const label_rule = "forbid x 10..70 y -30..30 z -5..5\n"
pub const measured_label = "forbid x max-70..max-10 y 50%-20..50%+20 z -5..max+5\n"
pub const clash = "forbid x 0..10\nprefer x 5..30\n"

// It's a valid sheet, but an edit wouldn't save it like this.
pub const untidy_sheet = "# label  \r\nforbid x 0..10"

pub const french_sheet = "# cartons\nforbid x 0..10\n\n# Étiquette 20°\n"

// Each character becomes one byte.
pub fn latin1(text: Str) -> List<u8> { text.char_list().map(c => u8(Int(c))) }

// The tea is turned half way round, so a, b and c are at 5, 15 and 25 along its own x.
pub const bin = `
  {"items": [{
    "product": "tea",
    "pose": {"position_mm": [100, 0, 0], "rotation": {"x": 0, "y": 0, "z": 1, "w": 0}},
    "grasps": [
      {"id": "a", "score": 0.9, "contact_mm": [95, 0, 0], "approach": [0, 0, -1]},
      {"id": "b", "score": 0.8, "contact_mm": [85, 0, 0], "approach": [0, 0, -1]},
      {"id": "c", "score": 0.7, "contact_mm": [75, 0, 0], "approach": [0, 0, -1]}]}]}
  `

// Rotations.
pub const no_turn = `"x": 0, "y": 0, "z": 0, "w": 1`
pub const half_turn = `"x": 0, "y": 0, "z": 1, "w": 0`
pub const upside_down = `"x": 1, "y": 0, "z": 0, "w": 0`

// Approaches.
pub const straight_down = "0, 0, -1"
pub const straight_up = "0, 0, 1"
pub const leaning_30 = "0.5, 0, -0.8660254"

// A scene of one item. Each grasp is its contact and its approach, in the camera's coordinates, and
// they're named g1, g2 and so on, from the best down.
pub fn posed_scene(product: Str, position: Str, turn: Str, grasps: [(Str, Str)]) -> Text {
  var recorded = List<Text>()
  for index, (contact, approach) in grasps {
    recorded.push("""
      \{"id": "g{index + 1}", "score": 0.{9 - index},
        "contact_mm": [{contact}], "approach": [{approach}]}
      """)
  }

  """
    \{"items": [\{"product": "{product}",
      "pose": \{"position_mm": [{position}], "rotation": \{{turn}}},
      "grasps": [{recorded.join(", ")}]}]}
    """
}

// An item that lies as the camera sees it. Each grasp is its place along x and its approach.
pub fn upright_scene(product: Str, grasps: [(Str, Str)]) -> Text {
  contacts = grasps.map(((x, _)) => "{x}, 0, 0")
  placed = List.filled_by(grasps.size, index => (contacts[index][..], grasps[index].1))
  posed_scene(product, "0, 0, 0", no_turn, placed)
}

// The planner's choice, g1, is on the label.
pub fn labeled_scene(product: Str) -> Text {
  upright_scene(product, [("40", straight_down), ("-20", straight_down)])
}

pub const labeled_bin = labeled_scene("cereal")
